// Sample games with the deal from before the Triplets, which only a saved game still has. What the
// tests expect of the first two was worked out by a separate program, and of the rest by
// model.tests.
import ./history { Record }
import ./samples { record_of }

const winning_moves = [
  (0, 0, 1, -1), (0, 0, -1, 1), (0, 0, 1, 1), (0, 1, 0, -1), (2, 0, -1, 2), (2, 1, 0, 2),
  (2, 0, 2, 0), (0, 1, 2, 1), (0, 0, 1, 2), (0, 1, 2, -1), (0, 0, 3, 0), (0, 0, -1, -1),
  (0, 1, -1, 0), (0, 0, -2, 0), (0, 0, 0, -2), (0, 0, -1, -2), (0, 0, -2, -1), (0, 1, -2, 1),
  (0, 1, -3, 1), (0, 0, -3, 0), (0, 1, -3, 2), (0, 0, -2, 2), (0, 0, 3, -1), (0, 1, -1, 3),
]

// Sea mat dies out at the tenth tide.
const losing_moves = [
  (1, 0, 2, 0), (2, 0, 3, 0), (2, 0, -1, 0), (2, 0, -1, -1), (2, 0, -2, 0), (1, 0, -1, 2),
  (2, 0, -3, 0), (0, 0, -3, 1), (0, 0, -2, -1), (1, 0, -2, 1),
]

pub fn winning(tides: Int) -> Record {
  record_of(:cradle, :eight_shapes, 1, winning_moves[..tides])
}

pub fn losing(tides: Int) -> Record { record_of(:cradle, :eight_shapes, 1, losing_moves[..tides]) }

// The Cradle with a Cove, a Neck and a Slab in the hand, where both of those games begin.
pub const unplayed = winning(0)

// Games that are won, each named for its pool and its score.
pub const islands_0 = record_of(:islands, :eight_shapes, 7, [
  (2, 0, -1, 2), (0, 0, -2, 3), (0, 3, -1, 3), (1, 4, 0, -2), (2, 1, 1, 1), (2, 1, -1, 0),
  (1, 3, 2, 1), (2, 5, 0, 2), (1, 4, -3, 3), (1, 2, 1, -2), (2, 5, 0, -3), (2, 0, -2, 2),
  (0, 0, 1, -3), (0, 2, -2, 1), (0, 1, 0, 0), (0, 3, 2, -2), (0, 1, 1, 2), (2, 1, 3, -3),
  (1, 2, 0, 3), (2, 4, 2, 0), (2, 1, -3, 2), (1, 4, 3, -1), (0, 0, -2, 0), (2, 3, -1, -2),
])

pub const chase_39 = record_of(:chase, :eight_shapes, 987_654_321, [
  (0, 2, 1, -2), (1, 3, 2, -2), (2, 4, 0, 0), (1, 0, -2, 0), (1, 5, 0, -2), (1, 0, 3, -3),
  (2, 5, 0, 1), (0, 0, 1, -3), (2, 2, 0, -3), (2, 4, -1, -2), (0, 2, 2, -3), (1, 4, -1, 2),
  (2, 2, -1, 3), (0, 4, -2, 1), (0, 0, -3, 0), (1, 2, -2, 3), (1, 5, 1, 0), (1, 1, -1, -1),
  (2, 5, 3, -2), (0, 5, -1, 1), (0, 0, -3, 2), (0, 1, -2, 2), (1, 4, 2, 0), (0, 5, 1, 1),
])

pub const islands_40 = record_of(:islands, :eight_shapes, 20878, [
  (2, 1, -2, 2), (1, 4, 0, -2), (0, 1, -1, 0), (2, 0, -2, 1), (2, 5, -3, 3), (0, 4, 0, 0),
  (2, 3, 2, -1), (1, 1, -3, 2), (0, 4, 1, -1), (2, 0, -2, 0), (0, 3, -1, -1), (1, 1, 3, -2),
  (2, 5, -3, 0), (0, 0, 1, -2), (0, 1, -3, 1), (0, 0, -1, 2), (1, 1, 1, 1), (2, 5, -2, 3),
  (0, 2, 2, 0), (2, 4, -1, -2), (1, 5, 3, -1), (0, 5, 1, -3), (1, 0, 1, 2), (1, 3, 3, 0),
])

pub const cradle_79 = record_of(:cradle, :eight_shapes, 20879, [
  (0, 3, 1, 1), (2, 2, 2, 0), (1, 2, -1, 1), (2, 1, -1, 0), (1, 2, 1, -1), (0, 2, 0, -1),
  (1, 5, 1, -2), (1, 2, -1, 2), (1, 4, 2, 1), (0, 3, -1, 3), (0, 1, 2, -3), (2, 4, -2, 3),
  (1, 2, -1, -1), (2, 5, -3, 3), (1, 5, -3, 2), (1, 2, 3, -3), (1, 0, 0, 3), (1, 0, 1, 2),
  (1, 1, 3, -2), (0, 3, -1, -2), (1, 1, 3, 0), (1, 5, -2, 0), (0, 1, -3, 0), (0, 2, 0, 2),
])

// The Ledge that's now in the hand would doom sea mat at one site.
pub const chase_5 = record_of(:chase, :eight_shapes, 1, [
  (2, 0, 0, -2), (2, 2, -2, 1), (2, 0, 1, 0), (2, 0, 0, 0), (0, 0, -1, -1),
])
