// Taking moves back, and laying them again.
import ./game { Move, Record }

// Every move, played or waiting, is kept in its order. Only the place between the two kinds moves.
fn go_to(edit record: Record, tide: Int) {
  all = record.moves + record.waiting
  record.moves = all[..tide]
  record.waiting = all[tide..]
}

// Returns the move that it took back.
pub fn undo(edit record: Record) -> Move? {
  tides = record.replay().tides()
  if tides == 0 { return none }
  go_to(edit record, tides - 1)
  record.waiting[0]
}

pub fn undo_all(edit record: Record) { go_to(edit record, 0) }

// The move that Redo would lay. In a damaged record, the next one may not be allowed.
pub fn next_move(record: Record) -> Move? {
  game = record.replay()
  move = try (record.moves + record.waiting).get(game.tides())
  if game.allows(move.site) { move } else { none }
}

// Returns the move that it laid.
pub fn redo(edit record: Record) -> Move? {
  move = try next_move(record)
  go_to(edit record, record.moves.size + 1)
  move
}

// Any move but a redone one drops those that are waiting.
pub fn with_new_move(record: Record, move: Move) -> Record {
  Record { ..record, moves: record.moves[..record.replay().tides()] + [move], waiting: [] }
}

// Whether a new pool would throw away moves that the player may still want.
pub fn has_moves_to_lose(record: Record) -> Bool {
  game = record.replay()
  not game.is_won() and (game.tides() > 0 or next_move(record) is not none)
}
