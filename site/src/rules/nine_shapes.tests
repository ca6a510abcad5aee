// Sample games with the deal that every new game gets. What the tests expect of them was worked out
// by model.tests, or given by the owner.
import ./samples { record_of }

// It's won with 106 points, and begins with the Triplets in its first slot.
pub const cradle_106 = record_of(:cradle, :nine_shapes, 20878, [
  (0, 1, 1, 1), (0, 0, -1, 1), (0, 2, 1, -1), (0, 4, 0, 2), (0, 0, 0, -1), (0, 3, -1, 0),
  (1, 0, 2, -2), (1, 5, -2, 1), (0, 0, 2, -3), (0, 0, 1, -3), (0, 0, 2, 0), (0, 0, -1, 2),
  (0, 0, 0, -3), (0, 1, 2, -1), (0, 1, 3, -1), (0, 0, -2, 2), (0, 0, 3, -3), (0, 2, -2, 3),
  (0, 0, -1, -2), (0, 3, 3, -2), (0, 0, 0, -2), (0, 0, -1, 3), (0, 0, 1, -2), (0, 0, -2, -1),
])

// It keeps each round's Triplets, until they fill the hand.
pub const three_triplets = record_of(:cradle, :nine_shapes, 20885, [
  (1, 0, 1, 1), (1, 0, -1, 1), (1, 0, 1, -1), (1, 2, 0, 2), (1, 2, 2, -1), (1, 4, 2, 0),
  (1, 0, -1, 0), (2, 0, 1, -2), (2, 0, 2, -2), (2, 0, 3, -2), (2, 0, 0, -1), (2, 5, 0, -2),
  (2, 0, 1, -3), (2, 0, 0, -3), (2, 1, -1, 2), (2, 0, 2, -3), (2, 0, 3, -3), (2, 0, -1, -2),
])

// It leaves the site at (1, -1) empty, with stones all round it.
pub const ringed_hole = record_of(:cradle, :nine_shapes, 20878, [
  (0, 0, 2, -1), (0, 0, 3, -1), (0, 1, -1, 1), (1, 0, 0, -1), (0, 3, -1, 2), (0, 0, 2, -2),
  (0, 0, 3, 0), (0, 0, 2, -3), (0, 0, -1, 0), (0, 0, 2, 1), (0, 0, -2, 0), (0, 0, -2, -1),
  (0, 0, 1, -2), (1, 5, -1, -1), (0, 0, -3, 1),
])

// Sponge dies out at the 24th tide.
pub const lost_at_the_last = record_of(:islands, :nine_shapes, 20878, [
  (0, 3, -1, 2), (1, 1, 0, 1), (2, 0, 1, -1), (2, 3, 0, 0), (0, 3, 0, -2), (0, 0, 0, -3),
  (2, 0, 0, 2), (2, 0, -1, -2), (2, 0, 2, -2), (1, 0, 2, -1), (2, 0, -1, -1), (0, 3, 2, 0),
  (1, 2, -1, 0), (1, 2, -2, -1), (2, 0, 1, 1), (0, 0, 1, -3), (2, 1, 1, 2), (1, 0, 1, -2),
  (0, 0, 0, 3), (0, 1, 3, -3), (0, 2, -2, 1), (0, 3, 2, 1), (1, 0, 3, 0), (0, 0, 3, -2),
])
