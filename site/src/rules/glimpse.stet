// One tide of a forecast, for the pool to show.
import ./forecast { Forecast, pool_after }
import ./game { Game, Move }
import ./hex { Hex }
import ./pool { Pool }
import ./tide { after_tide }

// `changed` has the older patches whose crusts would be different without the forecast's stone.
pub data Glimpse { tides_ahead: Int, pool: Pool, changed: List<Hex> }

// A forecast that's too short gives its last tide. There's no glimpse of now.
pub fn glimpse_of(game: Game, forecast: Forecast, wanted: Int) -> Glimpse? {
  claim (result is none) == (wanted <= 0 or forecast.pools.is_empty())
  claim if result is some(shown) {
    shown.tides_ahead == min(wanted, forecast.pools.size)
      and identical(shown.pool, forecast.pools[shown.tides_ahead - 1])
  }

  claim if result is some(shown) {
    every place: Hex {
      shown.changed.has(place)
        == (game.pool.patches.has(place)
          and shown.pool.crust_at(place)
            != pool_after(game.pool, shown.tides_ahead).crust_at(place))
    }
  }

  tides_ahead = min(wanted, forecast.pools.size)
  if tides_ahead <= 0 { return none }
  pool = forecast.pools[tides_ahead - 1]
  unaided = after_tides(game.pool, tides_ahead)
  changed = game.pool.patches.keys().filter(it => pool.crust_at(it) != unaided.crust_at(it))
  Glimpse { tides_ahead, pool, changed }
}

// Unlike a forecast, this runs on after a death.
fn after_tides(start: Pool, tides: Int) -> Pool {
  claim identical(result, pool_after(start, tides))

  var pool = start
  for done in 0..tides {
    invariant identical(pool, pool_after(start, done))

    pool = after_tide(pool)
  }

  pool
}

// This is only here for its claim: what's foreseen comes true. It returns the glimpse of a tide
// with a stone aimed, and then of that tide once the stone is laid, which is none if that tide has
// come.
fn foresee_and_lay(edit game: Game, move: Move, ahead: Int) -> (Glimpse?, Glimpse?) {
  require game.allows(move.site) and 1 <= ahead <= 8
  claim match result {
    (some(aimed), some(laid)) =>
      aimed.tides_ahead == laid.tides_ahead + 1 and identical(aimed.pool, laid.pool)
    (some(aimed), none) => aimed.tides_ahead == 1 and identical(aimed.pool, game.pool)
    (none, _) => false
  }

  spec start = game.pool_with(move)
  before = glimpse_of(game, Forecast(game, move), ahead)
  _ = game.play(move)
  after = glimpse_of(game, Forecast(game, none), ahead - 1)
  proof a_tide_can_come_first(start, game.pool, (before?.tides_ahead else 1) - 1)
  proof a_tide_can_come_first(start, game.pool, after?.tides_ahead else 0)
  (before, after)
}

proof fn a_tide_can_come_first(start: Pool, next: Pool, tides: Int) {
  require 0 <= tides <= 8 and identical(next, after_tide(start))
  claim identical(pool_after(next, tides), pool_after(start, tides + 1))

  if tides > 0 { a_tide_can_come_first(start, next, tides - 1) }
}
