// The game that's being played, the stone that the player is holding, and the tide that's shown.
import locale
import storage
import ./rules/forecast { Forecast }
import ./rules/game { Move, Slot, hand_size }
import ./rules/glimpse { glimpse_of }
import ./rules/hex { Hex }
import ./rules/hint { suggest }
import ./rules/history { Record }
import ./rules/rewards { keep_best }
import ./rules/save { read_save, write_save }
import ./rules/shore { Shore }
import ./rules/stone { Turns }

var first_record = Record.for_new_game(:cradle, todays_seed())

// Only the moves are saved. The game is played again from them, so it always keeps the rules.
live saved = storage.slot(
  "game",
  @first_record,
  from_text: read_save,
  to_text: write_save,
  on.outside_change: put_down(),
)

pub live record = @saved.value
pub live game = @record.replay()
pub live can_redo = history.next_move(@record) is not none

live best_scores = storage.slot("best", Map<Shore, Int>())

// The player is told what couldn't be read, until they lay a stone or choose a pool.
var has_moved_on = false
pub live has_unread_game = @saved.is_unreadable and not @has_moved_on
pub live has_unread_bests = @best_scores.is_unreadable and not @has_moved_on

pub var slot: Slot = 0
pub var turns: [Turns; hand_size] = [0; hand_size]

// A mouse aims only while it hovers. A tap, a key or a hint holds a site, and the aim comes back to
// that when the mouse moves on.
var hovered: Hex? = none
var held: Hex? = none

pub live planned_move = move_to(@hovered) else move_to(@held)
pub live can_confirm = move_to(@held) is not none

pub live idle_forecast = Forecast(@game, none)
pub live forecast = Forecast(@game, @planned_move)

// How far ahead the player has asked to look. It outlasts a forecast that's too short for it.
var wanted_ahead = 0
pub live glimpse = glimpse_of(@game, @forecast, @wanted_ahead)
pub live shown_ahead = @glimpse?.tides_ahead else 0

// Everyone gets the same stones on the same day, so friends can compare their scores.
fn todays_seed() -> Int {
  today = locale.local_date(Clock.now()) else panic("the clock is outside the calendar")
  today.day_number()
}

fn move_to(aim: Hex?) -> Move? {
  site = try aim
  if not @game.allows(site) { return none }
  Move { slot: @slot, turns: @turns[@slot], site }
}

pub fn hover(site: Hex?) { @hovered = site }
pub fn stop_hovering() { @hovered = none }

// A finger or a pen doesn't hover, so its first tap aims and its second lays the stone.
pub fn press(site: Hex?) {
  if site == @planned_move?.site { lay() } else { hold(site) }
}

pub fn hold(site: Hex?) {
  @held = site
  @hovered = none
}

// Stops aiming and returns to now, as every change to the game does.
pub fn let_go() {
  claim never uses Storage

  hold(none)
  @wanted_ahead = 0
}

// Choosing the tide that's shown returns to now.
pub fn look_ahead(tides: Int) {
  claim never uses Storage

  @wanted_ahead = if tides == @shown_ahead { 0 } else { tides }
}

pub fn step_ahead(step: Int) {
  claim never uses Storage

  next = @shown_ahead + step
  if 0 <= next <= @forecast.pools.size { @wanted_ahead = next }
}

pub fn show_hint() {
  move = suggest(@game) else return
  @slot = move.slot
  @turns[move.slot] = move.turns
  hold(move.site)
}

// Picking the stone that's already picked turns it.
pub fn pick(picked: Slot) {
  if picked == @slot { turn(1) } else { @slot = picked }
}

pub fn turn(sixths: Int) { @turns[@slot] = (@turns[@slot] + sixths).floor_mod(6) }

pub fn lay() {
  move = @planned_move else return
  @saved.set(history.with_new_move(@record, move))
  finish_move(move)
}

// The stone comes back to the hand, turned as it was.
pub fn undo() {
  if @game.tides() == 0 { return }
  move = @saved.change(it => history.undo(edit it)) else return
  @slot = move.slot
  @turns[move.slot] = move.turns
  let_go()
}

pub fn redo() {
  if not @can_redo { return }
  move = @saved.change(it => history.redo(edit it)) else return
  finish_move(move)
}

fn finish_move(move: Move) {
  @has_moved_on = true
  @turns[move.slot] = 0
  let_go()
  if @game.is_won() { save_best(@record) }
}

pub fn start(shore: Shore, uses_todays_stones: Bool) {
  seed = if uses_todays_stones { todays_seed() } else { Random.below(1_000_000_000) }
  @saved.set(Record.for_new_game(shore, seed))
  @has_moved_on = true
  put_down()
}

pub fn start_again() {
  @saved.change(it => history.undo_all(edit it))
  put_down()
}

pub fn best_score(shore: Shore) -> Int? { @best_scores.value.get(shore) }

fn save_best(finished: Record) { @best_scores.change(it => keep_best(edit it, finished)) }

fn put_down() {
  @slot = 0
  @turns = [0; hand_size]
  let_go()
}
