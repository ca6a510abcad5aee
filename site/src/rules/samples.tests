// Two whole games in the Cradle. What the tests expect of them was worked out by a separate
// program.
import ./game { Move, Record }
import ./hex { Hex }

// Each move is a slot, its turns and a site.
const winning_moves = [
  (0, 0, 1, -1), (0, 0, -1, 1), (0, 0, 1, 1), (0, 1, 0, -1), (2, 0, -1, 2), (2, 1, 0, 2),
  (2, 0, 2, 0), (0, 1, 2, 1), (0, 0, 1, 2), (0, 1, 2, -1), (0, 0, 3, 0), (0, 0, -1, -1),
  (0, 1, -1, 0), (0, 0, -2, 0), (0, 0, 0, -2), (0, 0, -1, -2), (0, 0, -2, -1), (0, 1, -2, 1),
  (0, 1, -3, 1), (0, 0, -3, 0), (0, 1, -3, 2), (0, 0, -2, 2), (0, 0, 3, -1), (0, 1, -1, 3),
]

// Sea mat dies out at the tenth tide.
const losing_moves = [
  (1, 0, 2, 0), (2, 0, 3, 0), (2, 0, -1, 0), (2, 0, -1, -1), (2, 0, -2, 0), (1, 0, -1, 2),
  (2, 0, -3, 0), (0, 0, -3, 1), (0, 0, -2, -1), (1, 0, -2, 1),
]

pub fn winning(tides: Int) -> Record { record_of(winning_moves[..tides]) }
pub fn losing(tides: Int) -> Record { record_of(losing_moves[..tides]) }

fn record_of(written: [(Int, Int, Int, Int)]) -> Record {
  moves = written.map(((slot, turns, q, r)) => Move { slot, turns, site: Hex(q, r) })
  Record { shore: :cradle, seed: 1, moves }
}
