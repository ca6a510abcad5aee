// The game that's being played, and every way in which the player changes it.
import locale
import storage
import ./aiming
import ./best_scores
import ./hand
import ./looking_ahead
import ./notices
import ./rules/game { Move }
import ./rules/history { Record }
import ./rules/save { read_save, write_save }
import ./rules/shore { Shore }

var first_record = Record.for_new_game(:cradle, todays_seed())

// Only the moves are saved. The game is played again from them, so it always keeps the rules.
live saved = storage.slot(
  "game",
  @first_record,
  from_text: read_save,
  to_text: write_save,
  on.outside_change: reset_hand_and_aim_and_return_to_now(),
)

pub live is_save_unreadable = @saved.is_unreadable
pub live record = @saved.value
pub live game = @record.replay()
pub live can_undo = @game.tides() > 0
pub live can_redo = history.next_move(@record) is not none

// Everyone gets the same stones on the same day, so friends can compare their scores.
fn todays_seed() -> Int {
  today = locale.local_date(Clock.now()) else panic("the clock is outside the calendar")
  today.day_number()
}

pub fn lay() {
  move = aiming.aimed_move else return
  @saved.set(history.with_new_move(@record, move))
  finish_move(move)
}

// The stone comes back to the hand, turned as it was.
pub fn undo() {
  if not @can_undo { return }
  move = @saved.change(it => history.undo(edit it)) else return
  hand.pick_and_turn_for(move)
  reset_aim_and_return_to_now()
}

pub fn redo() {
  if not @can_redo { return }
  move = @saved.change(it => history.redo(edit it)) else return
  finish_move(move)
}

fn finish_move(move: Move) {
  notices.dismiss_unread_message()
  hand.reset_turns_of(move.slot)
  reset_aim_and_return_to_now()
  if @game.is_won() { best_scores.file(@record) }
}

pub fn start_new_game(shore: Shore, uses_todays_stones: Bool) {
  seed = if uses_todays_stones { todays_seed() } else { Random.below(1_000_000_000) }
  @saved.set(Record.for_new_game(shore, seed))
  notices.dismiss_unread_message()
  reset_hand_and_aim_and_return_to_now()
}

pub fn try_again() {
  @saved.change(it => history.undo_all(edit it))
  reset_hand_and_aim_and_return_to_now()
}

// Escape does this, and so does every change to the game.
pub fn reset_aim_and_return_to_now() {
  claim never uses Storage

  aiming.pin(none)
  looking_ahead.return_to_now()
}

// This is for a change that may bring a whole new hand.
fn reset_hand_and_aim_and_return_to_now() {
  hand.reset()
  reset_aim_and_return_to_now()
}
