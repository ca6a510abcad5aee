// What the next few tides would bring, if no further stones were laid.
import ./advance { Advance, advances }
import ./game { Game, Move, last_tide }
import ./pool { Pool }
import ./shrimp { Corner, shrimp_in }
import ./species { Species }
import ./tide { after_tide }

pub const forecast_tides = 8
pub const alarm_tides = 4

// It has the pool after each tide. It stops where the game would, so any species that are `doomed`
// die out at its last tide.
pub data Forecast {
  pools: List<Pool> = [],
  next_advances: List<Advance> = [],
  new_shrimp: Set<Corner> = Set(),
  shrimp_by_tide: List<Int> = [],
  doomed: List<Species> = [],
  least_cover: Int = 0,
}

// With no move, it's the forecast for the pool as it stands.
pub fn Forecast.new(game: Game, move: Move?, tides: Int = forecast_tides) -> Forecast {
  if game.is_over() { return Forecast {} }
  start = if move is some(planned) { game.pool_with(planned) } else { game.pool }
  pools = pools_after(start, min(tides, last_tide - game.tides()))
  last = pools[pools.size - 1]
  Forecast {
    next_advances: advances(game.pool, pools[0]),
    new_shrimp: shrimp_in(pools[0]).difference(shrimp_in(game.pool)),
    shrimp_by_tide: pools.map(pool => shrimp_in(pool).size),
    doomed: last.missing_species(),
    least_cover: Species.all.map(species => last.cover(species)).min() else 0,
    pools,
  }
}

fn pools_after(start: Pool, tides: Int) -> List<Pool> {
  var pools: List<Pool> = [after_tide(start)]
  while pools.size < tides and pools[pools.size - 1].missing_species().is_empty() {
    pools.push(after_tide(pools[pools.size - 1]))
  }

  pools
}

pub fn Forecast.raises_alarm(self) -> Bool { not @doomed.is_empty() and @pools.size <= alarm_tides }
