import ./eight_shapes

test "a win earns one star for living, two at 40 points and three at 80" {
  games = [
    eight_shapes.islands_0,
    eight_shapes.chase_39,
    eight_shapes.islands_40,
    eight_shapes.cradle_79,
    eight_shapes.winning(24),
  ].map(record => record.replay())
  expect games.map(stars_for) == [1, 1, 2, 2, 3]
  expect games.map(next_star_score) == [some(40), some(40), some(80), some(80), none]
}

test "a game that's lost or unfinished earns nothing" {
  record = each(eight_shapes.losing(10), eight_shapes.unplayed, eight_shapes.winning(23))
  var best = Map<Shore, Int>()
  keep_best(edit best, record)
  expect best.is_empty() and stars_for(record.replay()) == 0
}

test "each pool keeps the best of its own wins" {
  var best = Map<Shore, Int>()
  for record in [
    eight_shapes.winning(24),
    eight_shapes.islands_0,
    eight_shapes.chase_39,
    eight_shapes.cradle_79,
    eight_shapes.islands_40,
  ] {
    keep_best(edit best, record)
  }

  expect Shore.all.map(shore => best[shore]) == [80, 40, 39]
}
