// A game's record: playing it over again, taking moves back, and laying them again.
import ./deal { Deal, is_in_rounds_of_nine }
import ./game { Game, Move }
import ./shore { Shore }

// All that it takes to play a game over again. Moves that were taken back are `waiting`, in the
// order in which they'd be redone. save.stet has the text that it's stored as.
pub data Record {
  shore: Shore,
  deal: Deal,
  seed: Int,
  moves: List<Move> = [],
  waiting: List<Move> = [],
}

pub fn Record.for_new_game(shore: Shore, seed: Int) -> Record {
  claim result.shore == shore and result.seed == seed
  claim result.moves.is_empty() and result.waiting.is_empty()
  claim is_in_rounds_of_nine(result.replay().stones())

  Record { shore, deal: :nine_shapes, seed }
}

pub proof fn every_pool_is_dealt_alike(one: Shore, other: Shore, seed: Int) {
  claim Record.for_new_game(one, seed).replay().stones()
    == Record.for_new_game(other, seed).replay().stones()
}

// It stops at a move that isn't allowed, which only a damaged record has.
pub fn Record.replay(self) -> Game {
  claim identical(result, game_after(@shore, @deal, @seed, @moves))
  claim if @moves.get(result.tides()) is some(refused) { not result.allows(refused.site) }

  var game = Game(@shore, @deal, @seed)
  for i, move in @moves {
    invariant game.tides() == i and identical(game, game_after(@shore, @deal, @seed, @moves[..i]))

    proof a_refusal_ends_the_replay(@shore, @deal, @seed, @moves, i + 1)
    if not game.play(move) { break }
  }

  game
}

// A move is only tried if all those before it were allowed.
spec fn game_after(shore: Shore, deal: Deal, seed: Int, moves: [Move]) -> Game {
  claim result.tides() <= moves.size

  move = moves.last() else return Game(shore, deal, seed)
  var game = game_after(shore, deal, seed, moves[..moves.size - 1])
  if game.tides() == moves.size - 1 { _ = game.play(move) }
  game
}

proof fn a_refusal_ends_the_replay(shore: Shore, deal: Deal, seed: Int, moves: [Move], count: Int) {
  require 0 <= count <= moves.size

  spec stopped = game_after(shore, deal, seed, moves[..count])
  claim if stopped.tides() < count { identical(game_after(shore, deal, seed, moves), stopped) }

  if count < moves.size {
    a_refusal_ends_the_replay(shore, deal, seed, moves[..moves.size - 1], count)
  }
}

// No move is lost, added or out of its order, and the pool and its stones are the same.
spec fn keeps_every_move(before: Record, after: Record) -> Bool {
  after.moves + after.waiting == before.moves + before.waiting
    and after.shore == before.shore
    and after.deal == before.deal
    and after.seed == before.seed
}

// Each move that it has played was allowed, as in any record that isn't damaged.
spec fn is_sound(record: Record) -> Bool { record.replay().tides() == record.moves.size }

fn go_to(edit record: Record, tide: Int) {
  all = record.moves + record.waiting
  record.moves = all[..tide]
  record.waiting = all[tide..]
}

// Returns the move that it took back.
pub fn undo(edit record: Record) -> Move? {
  claim keeps_every_move(old record, record)
  claim if is_sound(old record) { result == (old record.moves).last() and is_sound(record) }
  claim if is_sound(old record) and result is some(move) {
    record.moves + [move] == old record.moves
      and record.waiting == [move] + old record.waiting
      and next_move(record) == move
  }

  tides = record.replay().tides()
  if tides == 0 { return none }
  go_to(edit record, tides - 1)
  record.waiting[0]
}

pub fn undo_all(edit record: Record) {
  claim keeps_every_move(old record, record) and record.moves.is_empty()

  go_to(edit record, 0)
}

// The move that Redo would lay. In a damaged record, the next one may not be allowed.
pub fn next_move(record: Record) -> Move? {
  spec is_allowed = record.waiting.first() is some(first) and record.replay().allows(first.site)
  claim result == if is_sound(record) and is_allowed { record.waiting.first() } else { none }

  game = record.replay()
  move = try (record.moves + record.waiting).get(game.tides())
  if game.allows(move.site) { move } else { none }
}

// Returns the move that it laid.
pub fn redo(edit record: Record) -> Move? {
  claim keeps_every_move(old record, record)
  claim result == next_move(old record)
  claim if result is some(move) {
    record.moves == old record.moves + [move]
  } else {
    identical(record, old record)
  }

  claim if result is not none and record.replay() returns _ { is_sound(record) }

  move = try next_move(record)
  go_to(edit record, record.moves.size + 1)
  move
}

// This is only here for its claim: Redo brings back exactly what Undo took.
fn undo_and_redo(edit record: Record) {
  claim if is_sound(old record) { identical(record, old record) }

  if undo(edit record) is not none { _ = redo(edit record) }
}

// Any move but a redone one drops those that are waiting.
pub fn with_new_move(record: Record, move: Move) -> Record {
  claim result.waiting.is_empty() and next_move(result) is none
  claim result.shore == record.shore and result.deal == record.deal and result.seed == record.seed
  claim if is_sound(record) { result.moves == record.moves + [move] }

  Record { ..record, moves: record.moves[..record.replay().tides()] + [move], waiting: [] }
}

// Whether a new pool would throw away moves that the player may still want.
pub fn has_moves_to_lose(record: Record) -> Bool {
  spec is_waiting = record.waiting.first() is some(first) and record.replay().allows(first.site)
  claim if is_sound(record) {
    result == (not record.replay().is_won() and (not record.moves.is_empty() or is_waiting))
  }

  game = record.replay()
  not game.is_won() and (game.tides() > 0 or next_move(record) is not none)
}
