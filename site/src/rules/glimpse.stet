// One tide of a forecast, for the pool to show.
import ./forecast { Forecast }
import ./game { Game }
import ./hex { Hex }
import ./pool { Pool }
import ./tide { after_tide }

// `changed` has the older patches whose crusts would be different without the forecast's stone.
pub data Glimpse { tides_ahead: Int, pool: Pool, changed: List<Hex> }

// A forecast that's too short gives its last tide. There's no glimpse of now.
pub fn glimpse_of(game: Game, forecast: Forecast, wanted: Int) -> Glimpse? {
  tides_ahead = min(wanted, forecast.pools.size)
  if tides_ahead <= 0 { return none }
  pool = forecast.pools[tides_ahead - 1]
  unaided = after_tides(game.pool, tides_ahead)
  changed = game.pool.patches.keys().filter(it => pool.crust_at(it) != unaided.crust_at(it))
  Glimpse { tides_ahead, pool, changed }
}

// Unlike a forecast, this runs on after a death.
fn after_tides(take pool: Pool, tides: Int) -> Pool {
  for _ in 0..tides { pool = after_tide(pool) }
  pool
}
