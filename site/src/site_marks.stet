// The marks on the open sites, and the switch that turns them off.
import storage
import ./hand
import ./rules/marks { marks_for }
import ./session

live are_on = storage.slot("marks", true)

// This takes a forecast for each site, so it doesn't read the aim, which changes far more often.
pub live shown = if @are_on.value {
  marks_for(session.game, hand.picked, hand.turns[hand.picked])
} else {
  Map()
}

pub fn toggle() { @are_on.set(not @are_on.value) }

pub view MarksSwitch() {
  <label>
    <input type="checkbox" role="switch" checked={@are_on.value} on.change={@are_on.set(checked)}/>
    "Marks"
  </label>
}
