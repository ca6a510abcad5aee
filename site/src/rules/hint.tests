import ./deal { Deal }
import ./eight_shapes
import ./nine_shapes
import ./shore { Shore }

test "following the hints keeps each pool alive, and earns a second star" {
  set_time_limit(120s)
  deal = each(Deal.eight_shapes, Deal.nine_shapes)
  var game = Game(each(Shore.cradle, Shore.islands, Shore.chase), deal, 1)
  while suggest(game) is some(move) { expect game.play(move) }
  expect game.is_won() and game.score() >= 40
}

test "a hint saves a crust that would otherwise die" {
  game = eight_shapes.losing(6).replay()
  expect Forecast(game, none).doomed == [:sea_mat]
  expect Forecast(game, suggest(game)).doomed.is_empty()
}

test "the hints are those that a forecast of four tides gave" {
  set_time_limit(120s)
  var game = Game(:cradle, :eight_shapes, 1)
  while suggest(game) is some(move) { expect game.play(move) }
  expect game.shrimp_by_tide
    == [1, 1, 3, 2, 6, 6, 4, 2, 8, 6, 5, 5, 1, 3, 5, 7, 6, 8, 5, 7, 5, 5, 6, 8]
}

test "a hint tries the Triplets both ways round, at every site" {
  game = nine_shapes.three_triplets.replay()
  expect game.hand == [:triplets, :triplets, :triplets]
  open = open_sites(game.pool)
  expect distinct_moves(game)
    == [0, 1].flat_map(turns => open.map(site => Move { slot: 0, turns, site }))
}
