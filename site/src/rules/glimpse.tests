import ./eight_shapes
import ./samples { first_moves }
import ./shrimp { shrimp_in }
import ./species { Species }

// Its tide, each crust's patches, its shrimp and its changed patches.
fn figures(game: Game, move: Move?, wanted: Int) -> (Int, List<Int>, Int, Int) {
  glimpse = glimpse_of(game, Forecast(game, move), wanted) else panic("there's no glimpse")
  covers = Species.all.map(species => glimpse.pool.cover(species))
  (game.tides() + glimpse.tides_ahead, covers, shrimp_in(glimpse.pool).size, glimpse.changed.size)
}

test "a glimpse has the pool of its tide, and the older patches that the stone changes" {
  (game, cove) = (eight_shapes.winning(12).replay(), Move { slot: 0, turns: 1, site: Hex(-1, 0) })
  expect figures(game, none, 8) == (20, [24, 24, 39], 2, 0)
  expect figures(game, cove, 4) == (16, [29, 31, 32], 3, 2)
}

test "a stone is compared with tides that run on after a death" {
  game = eight_shapes.losing(8).replay()
  expect Forecast(game, none).pools.size == 2
  expect figures(game, Move { slot: 0, turns: 2, site: Hex(0, 2) }, 8) == (16, [49, 4, 3], 1, 3)
}

test "a glimpse goes no further than the forecast, and there's none of now or of a finished game" {
  (late, over) = (eight_shapes.winning(22).replay(), eight_shapes.winning(24).replay())
  expect figures(late, none, 8) == (24, [41, 49, 53], 8, 0)
  expect glimpse_of(late, Forecast(late, none), 0) is none
  expect glimpse_of(over, Forecast(over, none), 1) is none
}

test "what's foreseen with a stone aimed is what's seen once it's laid" {
  record = each(eight_shapes.winning(24), eight_shapes.losing(10), eight_shapes.cradle_79)
  var game = first_moves(record, 0).replay()
  for move in record.moves {
    (before, forecast) = (copy game, Forecast(game, move))
    expect game.play(move)
    for ahead in 1..=8 {
      seen = glimpse_of(game, Forecast(game, none), ahead - 1)?.pool else game.pool
      expect glimpse_of(before, forecast, ahead)?.pool == seen
    }
  }
}
