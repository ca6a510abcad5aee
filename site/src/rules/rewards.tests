import ./samples { chase_39, cradle_79, islands_0, islands_40, losing, winning }

test "a win earns one star for living, two at 40 points and three at 80" {
  games = [islands_0, chase_39, islands_40, cradle_79, winning(24)].map(record => record.replay())
  expect games.map(stars_for) == [1, 1, 2, 2, 3]
  expect games.map(next_star_score) == [some(40), some(40), some(80), some(80), none]
}

test "a game that's lost or unfinished earns nothing" {
  record = each(losing(10), winning(0), winning(23))
  var best = Map<Shore, Int>()
  keep_best(edit best, record)
  expect best.is_empty() and stars_for(record.replay()) == 0
}

test "each pool keeps the best of its own wins" {
  var best = Map<Shore, Int>()
  for record in [winning(24), islands_0, chase_39, cradle_79, islands_40] {
    keep_best(edit best, record)
  }

  expect Shore.all.map(shore => best[shore]) == [80, 40, 39]
}
