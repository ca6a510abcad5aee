// Playing by the keyboard.
import unicode
import widgets/shortcuts { Command }
import ./aiming
import ./hand
import ./looking_ahead
import ./rules/aim { Arrow, next_site }
import ./rules/basin { open_sites }
import ./rules/game { Slot }
import ./rules/hex { Hex }
import ./session
import ./site_marks

pub type Deed =
  | pick(Slot)
  | turn(Int)
  | aim(Arrow)
  | step_ahead(Int)
  | reset_aim_and_return_to_now
  | undo
  | redo
  | hint
  | toggle_marks

pub const commands: List<Command<Deed>> = [
  Command { id: :pick(0), label: "First stone", keys: "1" },
  Command { id: :pick(1), label: "Second stone", keys: "2" },
  Command { id: :pick(2), label: "Third stone", keys: "3" },
  Command { id: :turn(1), label: "Turn", keys: "r" },
  Command { id: :turn(-1), label: "Turn back", keys: "shift+r" },
  Command { id: :undo, label: "Undo", keys: "u" },
  Command { id: :redo, label: "Redo", keys: "shift+u" },
  Command { id: :hint, label: "Hint", keys: "h" },
  Command { id: :toggle_marks, label: "Marks off or on", keys: "m" },
  Command { id: :aim(:left), label: "Aim left", keys: "left" },
  Command { id: :aim(:right), label: "Aim right", keys: "right" },
  Command { id: :aim(:up), label: "Aim up", keys: "up" },
  Command { id: :aim(:down), label: "Aim down", keys: "down" },
  Command { id: :step_ahead(1), label: "Look a tide ahead", keys: "f" },
  Command { id: :step_ahead(-1), label: "Look a tide back", keys: "shift+f" },
  Command {
    id: :reset_aim_and_return_to_now,
    label: "Stop aiming, and return to now",
    keys: "escape",
  },
]

var listener = shortcuts.Listener()

pub fn deed_for(edit keys: shortcuts.Listener, event: KeyEvent) -> Deed? {
  keys.press(KeyEvent { ..event, key: key_by_place(event) else event.key }, commands)
}

// What a US keyboard has in this key's place, or none if the key goes by what it types.
fn key_by_place(event: KeyEvent) -> Text? {
  if event.code is "Digit1" | "Digit2" | "Digit3" and not event.shift {
    return event.code.strip_prefix("Digit")
  }

  letter = try event.code.strip_prefix("Key")
  match unicode.script(try event.key.chars.next()) {
    :latin => none

    // This is a sign. With Shift, some of another alphabet's keys type one, as in Arabic.
    :common if not event.shift => none
    else => letter.lower_ascii()
  }
}

pub fn handle(event: KeyEvent) {
  deed = deed_for(edit @listener, event) else return
  match deed {
    :pick(slot) => hand.pick(slot)
    :turn(sixths) => hand.turn(sixths)
    :aim(arrow) => aim(arrow)
    :step_ahead(_) if session.game.is_over() => return
    :step_ahead(step) => looking_ahead.step(step)
    :reset_aim_and_return_to_now => session.reset_aim_and_return_to_now()
    :undo => session.undo()
    :redo => session.redo()
    :hint => aiming.show_hint()
    :toggle_marks => site_marks.toggle()
  }

  // Enter lays the stone only while the pool has the focus, so that it still works on a button.
  Window.focus("pool")
}

fn aim(arrow: Arrow) {
  from = aiming.aimed_move?.site else session.game.last_laid?.0 else Hex {}
  if next_site(open_sites(session.game.pool), from, arrow) is some(site) { aiming.pin(site) }
}
