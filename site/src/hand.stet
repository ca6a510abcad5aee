// The three stones to choose from, which one is picked, and how each is turned.
import browser
import icons { Icon }
import ./aiming
import ./art/stones { draw_loose_stone }
import ./rules/game { Move, Slot, hand_size }
import ./rules/stone { Stone, Turns }
import ./session
import ./undo_redo { UndoAndRedo }

pub var picked: Slot = 0
pub var turns: [Turns; hand_size] = [0; hand_size]

// Picking the stone that's already picked turns it.
pub fn pick(slot: Slot) {
  if slot == @picked { turn(1) } else { @picked = slot }
}

pub fn turn(sixths: Int) { @turns[@picked] = (@turns[@picked] + sixths).floor_mod(6) }

pub fn pick_and_turn_for(move: Move) {
  @picked = move.slot
  @turns[move.slot] = move.turns
}

pub fn reset_turns_of(slot: Slot) { @turns[slot] = 0 }

pub fn reset() {
  @picked = 0
  @turns = [0; hand_size]
}

pub view Hand() {
  <section class="hand" aria-label="Your stones">
    <div class="stones">
      for slot, shape in session.game.hand key slot {
        <button class="plain" aria-pressed={slot == @picked} on.click={pick(slot)}>
          <canvas
            key={(shape, @turns[slot])}
            aria-hidden="true"
            on.mount={draw_loose_stone(element, Stone(shape.pattern, turns: @turns[slot]))}
          ></canvas>
          {shape.label}
        </button>
      }
    </div>
    <div class="tools">
      <button on.click={turn(1)}><Icon name={icons.rotate_cw}/>"Turn"</button>
      <button
        on.click={
          aiming.show_hint()
          Window.focus("pool")
        }
      >
        <Icon name={icons.lightbulb}/>"Hint"
      </button>
      <UndoAndRedo/>
    </div>
  </section>
}
