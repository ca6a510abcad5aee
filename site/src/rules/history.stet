// Taking moves back, and laying them again.
import ./game { Move, Record }

// No move is lost, added or out of its order, and the pool and its stones are the same.
spec fn keeps_every_move(before: Record, after: Record) -> Bool {
  after.moves + after.waiting == before.moves + before.waiting
    and after.shore == before.shore
    and after.deal == before.deal
    and after.seed == before.seed
}

// Each move that it has played was allowed, as in any record that isn't damaged.
spec fn is_sound(record: Record) -> Bool { record.replay().tides() == record.moves.size }

fn go_to(edit record: Record, tide: Int) {
  all = record.moves + record.waiting
  record.moves = all[..tide]
  record.waiting = all[tide..]
}

// Returns the move that it took back.
pub fn undo(edit record: Record) -> Move? {
  claim keeps_every_move(old record, record)
  claim if is_sound(old record) { result == (old record.moves).last() and is_sound(record) }
  claim if is_sound(old record) and result is some(move) {
    record.moves + [move] == old record.moves
      and record.waiting == [move] + old record.waiting
      and next_move(record) == move
  }

  tides = record.replay().tides()
  if tides == 0 { return none }
  go_to(edit record, tides - 1)
  record.waiting[0]
}

pub fn undo_all(edit record: Record) {
  claim keeps_every_move(old record, record) and record.moves.is_empty()

  go_to(edit record, 0)
}

// The move that Redo would lay. In a damaged record, the next one may not be allowed.
pub fn next_move(record: Record) -> Move? {
  spec is_allowed = record.waiting.first() is some(first) and record.replay().allows(first.site)
  claim result == if is_sound(record) and is_allowed { record.waiting.first() } else { none }

  game = record.replay()
  move = try (record.moves + record.waiting).get(game.tides())
  if game.allows(move.site) { move } else { none }
}

// Returns the move that it laid.
pub fn redo(edit record: Record) -> Move? {
  claim keeps_every_move(old record, record)
  claim result == next_move(old record)
  claim if result is some(move) {
    record.moves == old record.moves + [move]
  } else {
    identical(record, old record)
  }

  claim if result is not none and record.replay() returns _ { is_sound(record) }

  move = try next_move(record)
  go_to(edit record, record.moves.size + 1)
  move
}

// This is only here for its claim: Redo brings back exactly what Undo took.
fn undo_and_redo(edit record: Record) {
  claim if is_sound(old record) { identical(record, old record) }

  if undo(edit record) is not none { _ = redo(edit record) }
}

// Any move but a redone one drops those that are waiting.
pub fn with_new_move(record: Record, move: Move) -> Record {
  claim result.waiting.is_empty() and next_move(result) is none
  claim result.shore == record.shore and result.deal == record.deal and result.seed == record.seed
  claim if is_sound(record) { result.moves == record.moves + [move] }

  Record { ..record, moves: record.moves[..record.replay().tides()] + [move], waiting: [] }
}

// Whether a new pool would throw away moves that the player may still want.
pub fn has_moves_to_lose(record: Record) -> Bool {
  spec is_waiting = record.waiting.first() is some(first) and record.replay().allows(first.site)
  claim if is_sound(record) {
    result == (not record.replay().is_won() and (not record.moves.is_empty() or is_waiting))
  }

  game = record.replay()
  not game.is_won() and (game.tides() > 0 or next_move(record) is not none)
}
