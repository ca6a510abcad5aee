// Writing sample games, and cutting them short. The games are in eight_shapes.tests and
// nine_shapes.tests, so that a test names the deal along with the game.
import ./deal { Deal }
import ./game { Move }
import ./hex { Hex }
import ./history { Record }
import ./shore { Shore }

// Each move is a slot, its turns and a site.
pub fn record_of(shore: Shore, deal: Deal, seed: Int, written: [(Int, Int, Int, Int)]) -> Record {
  moves = written.map(((slot, turns, q, r)) => Move { slot, turns, site: Hex(q, r) })
  Record { shore, deal, seed, moves }
}

pub fn first_moves(record: Record, count: Int) -> Record {
  Record { ..record, moves: record.moves[..count] }
}

pub fn taken_back_to(record: Record, tide: Int) -> Record {
  Record { ..record, moves: record.moves[..tide], waiting: record.moves[tide..] }
}
