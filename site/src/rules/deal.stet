// The order in which a game's stones come.
import json { Json }
import random
import ./game { hand_size, last_tide }
import ./stone { Shape }

// A saved game is played again from its deal, so a deal's shapes and their order can never change.
// Another shape needs another deal.
pub type Deal = eight_shapes | nine_shapes
pub Deal is Json

table shapes_in(deal: Deal) -> List<Shape> {
  :eight_shapes => [:slab, :nook, :twins, :wall, :neck, :cove, :knuckle, :ledge]
  :nine_shapes  => [:slab, :nook, :twins, :wall, :neck, :cove, :knuckle, :ledge, :triplets]
}

// Deals whole rounds until there are enough for a game. Each round has one of every shape, so
// nobody waits long for a crevice.
pub fn Deal.stones(self, seed: Int) -> List<Shape> {
  claim result.size >= hand_size + last_tide
  claim if self == :nine_shapes { is_in_rounds_of_nine(result) }

  // The Triplets never turn up in a game that was saved before them.
  claim if self == :eight_shapes { not result.has(:triplets) }

  shapes = shapes_in(self)
  var rng = random.new(seed), stones = List<Shape>()
  while stones.size < hand_size + last_tide {
    invariant if self == :nine_shapes { is_in_rounds_of_nine(stones) }

    round = rng.sample(shapes, shapes.size)
    prove if self == :nine_shapes { has_each_shape_once(round) } by {
      if self == :nine_shapes { nine_different_shapes_are_all(round) }
    }

    stones += round
  }

  stones
}

pub spec fn is_in_rounds_of_nine(stones: [Shape]) -> Bool {
  stones.size % 9 == 0
    and every round in 0..stones.size / 9 { has_each_shape_once(stones[9 * round..9 * round + 9]) }
}

spec fn has_each_shape_once(round: [Shape]) -> Bool {
  every shape: Shape { round.count_of(shape) == 1 }
}

proof fn nine_different_shapes_are_all(round: [Shape]) {
  require round.size == 9 and round.all_distinct(shape => shape)
  claim has_each_shape_once(round)

  pigeonhole(round, shape => shape, Shape.all)
  prove every shape: Shape { round.has(shape) }
}
