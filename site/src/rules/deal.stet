// The order in which a game's stones come.
import json { Json }
import random
import ./stone { Shape }

// A saved game is played again from its deal, so a deal's shapes and their order can never change.
// Another shape needs another deal.
pub type Deal = eight_shapes | nine_shapes
pub Deal is Json

table shapes_in(deal: Deal) -> List<Shape> {
  :eight_shapes => [:slab, :nook, :twins, :wall, :neck, :cove, :knuckle, :ledge]
  :nine_shapes  => [:slab, :nook, :twins, :wall, :neck, :cove, :knuckle, :ledge, :triplets]
}

// Deals whole rounds until there are enough stones. Each round has one of every shape, so nobody
// waits long for a crevice.
pub fn Deal.stones(self, seed: Int, at_least: Size) -> List<Shape> {
  shapes = shapes_in(self)
  var rng = random.new(seed), stones = List<Shape>()
  while stones.size < at_least { stones += rng.sample(shapes, shapes.size) }
  stones
}
