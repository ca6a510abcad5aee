import ./eight_shapes

test "a forecast's first tide is just what the move brings" {
  var game = eight_shapes.unplayed.replay()
  for move in eight_shapes.winning(24).moves {
    forecast = Forecast(game, move)
    before = copy game.pool
    expect game.play(move)
    expect forecast.new_shrimp == shrimp_in(game.pool).difference(shrimp_in(before))
    expect forecast.shrimp_by_tide.first() == game.shrimp_by_tide.last()
    expect forecast.next_advances == advances(before, game.pool)
  }

  expect game.score() == 80
}

test "a forecast stops where the game would" {
  expect Forecast(eight_shapes.winning(22).replay(), none).shrimp_by_tide.size == 2
  expect Forecast(eight_shapes.losing(7).replay(), none).shrimp_by_tide == [3, 0, 0]
  expect Forecast(eight_shapes.losing(10).replay(), none) == Forecast {}
}

test "a forecast covers eight tides" {
  expect Forecast(eight_shapes.unplayed.replay(), none).shrimp_by_tide == [1, 1, 3, 1, 3, 1, 3, 3]
}

test "a death raises the alarm at four tides, and not at five" {
  (early, late) = (
    Forecast(eight_shapes.losing(5).replay(), none),
    Forecast(eight_shapes.losing(6).replay(), none),
  )
  expect early.doomed == [:sea_mat] and early.pools.size == 5 and not early.raises_alarm()
  expect late.doomed == [:sea_mat] and late.pools.size == 4 and late.raises_alarm()
  expect not Forecast(eight_shapes.winning(22).replay(), none).raises_alarm()
}
