// Whole games. What the tests expect of the first two was worked out by a separate program, and of
// the rest by model.tests.
import ./game { Move, Record }
import ./hex { Hex }
import ./shore { Shore }

// Each move is a slot, its turns and a site.
const winning_moves = [
  (0, 0, 1, -1), (0, 0, -1, 1), (0, 0, 1, 1), (0, 1, 0, -1), (2, 0, -1, 2), (2, 1, 0, 2),
  (2, 0, 2, 0), (0, 1, 2, 1), (0, 0, 1, 2), (0, 1, 2, -1), (0, 0, 3, 0), (0, 0, -1, -1),
  (0, 1, -1, 0), (0, 0, -2, 0), (0, 0, 0, -2), (0, 0, -1, -2), (0, 0, -2, -1), (0, 1, -2, 1),
  (0, 1, -3, 1), (0, 0, -3, 0), (0, 1, -3, 2), (0, 0, -2, 2), (0, 0, 3, -1), (0, 1, -1, 3),
]

// Sea mat dies out at the tenth tide.
const losing_moves = [
  (1, 0, 2, 0), (2, 0, 3, 0), (2, 0, -1, 0), (2, 0, -1, -1), (2, 0, -2, 0), (1, 0, -1, 2),
  (2, 0, -3, 0), (0, 0, -3, 1), (0, 0, -2, -1), (1, 0, -2, 1),
]

pub fn winning(tides: Int) -> Record { record_of(:cradle, 1, winning_moves[..tides]) }
pub fn losing(tides: Int) -> Record { record_of(:cradle, 1, losing_moves[..tides]) }

// Games that are won, each named for its pool and its score.
pub const islands_0 = record_of(:islands, 7, [
  (2, 0, -1, 2), (0, 0, -2, 3), (0, 3, -1, 3), (1, 4, 0, -2), (2, 1, 1, 1), (2, 1, -1, 0),
  (1, 3, 2, 1), (2, 5, 0, 2), (1, 4, -3, 3), (1, 2, 1, -2), (2, 5, 0, -3), (2, 0, -2, 2),
  (0, 0, 1, -3), (0, 2, -2, 1), (0, 1, 0, 0), (0, 3, 2, -2), (0, 1, 1, 2), (2, 1, 3, -3),
  (1, 2, 0, 3), (2, 4, 2, 0), (2, 1, -3, 2), (1, 4, 3, -1), (0, 0, -2, 0), (2, 3, -1, -2),
])

pub const chase_39 = record_of(:chase, 987_654_321, [
  (0, 2, 1, -2), (1, 3, 2, -2), (2, 4, 0, 0), (1, 0, -2, 0), (1, 5, 0, -2), (1, 0, 3, -3),
  (2, 5, 0, 1), (0, 0, 1, -3), (2, 2, 0, -3), (2, 4, -1, -2), (0, 2, 2, -3), (1, 4, -1, 2),
  (2, 2, -1, 3), (0, 4, -2, 1), (0, 0, -3, 0), (1, 2, -2, 3), (1, 5, 1, 0), (1, 1, -1, -1),
  (2, 5, 3, -2), (0, 5, -1, 1), (0, 0, -3, 2), (0, 1, -2, 2), (1, 4, 2, 0), (0, 5, 1, 1),
])

pub const islands_40 = record_of(:islands, 20878, [
  (2, 1, -2, 2), (1, 4, 0, -2), (0, 1, -1, 0), (2, 0, -2, 1), (2, 5, -3, 3), (0, 4, 0, 0),
  (2, 3, 2, -1), (1, 1, -3, 2), (0, 4, 1, -1), (2, 0, -2, 0), (0, 3, -1, -1), (1, 1, 3, -2),
  (2, 5, -3, 0), (0, 0, 1, -2), (0, 1, -3, 1), (0, 0, -1, 2), (1, 1, 1, 1), (2, 5, -2, 3),
  (0, 2, 2, 0), (2, 4, -1, -2), (1, 5, 3, -1), (0, 5, 1, -3), (1, 0, 1, 2), (1, 3, 3, 0),
])

pub const cradle_79 = record_of(:cradle, 20879, [
  (0, 3, 1, 1), (2, 2, 2, 0), (1, 2, -1, 1), (2, 1, -1, 0), (1, 2, 1, -1), (0, 2, 0, -1),
  (1, 5, 1, -2), (1, 2, -1, 2), (1, 4, 2, 1), (0, 3, -1, 3), (0, 1, 2, -3), (2, 4, -2, 3),
  (1, 2, -1, -1), (2, 5, -3, 3), (1, 5, -3, 2), (1, 2, 3, -3), (1, 0, 0, 3), (1, 0, 1, 2),
  (1, 1, 3, -2), (0, 3, -1, -2), (1, 1, 3, 0), (1, 5, -2, 0), (0, 1, -3, 0), (0, 2, 0, 2),
])

// These three alone are dealt nine shapes. Each begins with the Triplets in its first slot.
pub const cradle_106 = Record { ..record_of(:cradle, 20878, moves_to_106), deal: :nine_shapes }

pub const three_triplets = Record {
  ..record_of(:cradle, 20885, moves_to_three_triplets),
  deal: :nine_shapes,
}

pub const ringed_hole = Record { ..record_of(:cradle, 20878, moves_to_a_hole), deal: :nine_shapes }

const moves_to_106 = [
  (0, 1, 1, 1), (0, 0, -1, 1), (0, 2, 1, -1), (0, 4, 0, 2), (0, 0, 0, -1), (0, 3, -1, 0),
  (1, 0, 2, -2), (1, 5, -2, 1), (0, 0, 2, -3), (0, 0, 1, -3), (0, 0, 2, 0), (0, 0, -1, 2),
  (0, 0, 0, -3), (0, 1, 2, -1), (0, 1, 3, -1), (0, 0, -2, 2), (0, 0, 3, -3), (0, 2, -2, 3),
  (0, 0, -1, -2), (0, 3, 3, -2), (0, 0, 0, -2), (0, 0, -1, 3), (0, 0, 1, -2), (0, 0, -2, -1),
]

// These keep each round's Triplets, until they fill the hand.
const moves_to_three_triplets = [
  (1, 0, 1, 1), (1, 0, -1, 1), (1, 0, 1, -1), (1, 2, 0, 2), (1, 2, 2, -1), (1, 4, 2, 0),
  (1, 0, -1, 0), (2, 0, 1, -2), (2, 0, 2, -2), (2, 0, 3, -2), (2, 0, 0, -1), (2, 5, 0, -2),
  (2, 0, 1, -3), (2, 0, 0, -3), (2, 1, -1, 2), (2, 0, 2, -3), (2, 0, 3, -3), (2, 0, -1, -2),
]

// These leave the site at (1, -1) empty, with stones all round it.
const moves_to_a_hole = [
  (0, 0, 2, -1), (0, 0, 3, -1), (0, 1, -1, 1), (1, 0, 0, -1), (0, 3, -1, 2), (0, 0, 2, -2),
  (0, 0, 3, 0), (0, 0, 2, -3), (0, 0, -1, 0), (0, 0, 2, 1), (0, 0, -2, 0), (0, 0, -2, -1),
  (0, 0, 1, -2), (1, 5, -1, -1), (0, 0, -3, 1),
]

// The Ledge that's now in the hand would doom sea mat at one site.
pub const chase_5 =
  record_of(:chase, 1, [(2, 0, 0, -2), (2, 2, -2, 1), (2, 0, 1, 0), (2, 0, 0, 0), (0, 0, -1, -1)])

pub fn first_moves(record: Record, count: Int) -> Record {
  Record { ..record, moves: record.moves[..count] }
}

pub fn taken_back_to(record: Record, tide: Int) -> Record {
  Record { ..record, moves: record.moves[..tide], waiting: record.moves[tide..] }
}

fn record_of(shore: Shore, seed: Int, written: [(Int, Int, Int, Int)]) -> Record {
  moves = written.map(((slot, turns, q, r)) => Move { slot, turns, site: Hex(q, r) })
  Record { shore, seed, moves }
}
