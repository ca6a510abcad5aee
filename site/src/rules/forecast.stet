// What the next few tides would bring, if no further stones were laid.
import ./advance { Advance, advances }
import ./game { Game, Move, last_tide }
import ./pool { Pool }
import ./shrimp { Corner, shrimp_in }
import ./species { Species }
import ./tide { after_tide }

pub const forecast_tides = 8
pub const alarm_tides = 4

// It has the pool after each tide. It stops where the game would, so any species that are `doomed`
// die out at its last tide.
pub data Forecast {
  pools: List<Pool> = [],
  next_advances: List<Advance> = [],
  new_shrimp: Set<Corner> = Set(),
  shrimp_by_tide: List<Int> = [],
  doomed: List<Species> = [],
  least_cover: Int = 0,
}

// With no move, it's the forecast for the pool as it stands.
pub fn Forecast.new(game: Game, move: Move?, tides: Int = forecast_tides) -> Forecast {
  require tides > 0

  spec laid = if move is some(aimed) { game.pool_with(aimed) } else { game.pool }
  claim result.pools.is_empty() == game.is_over()
  claim game.is_over() or runs_its_course(result.pools, laid, min(tides, 24 - game.tides()))
  claim result.shrimp_by_tide == result.pools.map(pool => shrimp_in(pool).size)
  claim if result.pools.last() is some(end) {
    result.doomed == end.missing_species()
  } else {
    result.doomed.is_empty()
  }

  if game.is_over() { return Forecast {} }
  start = if move is some(planned) { game.pool_with(planned) } else { game.pool }
  pools = pools_after(start, min(tides, last_tide - game.tides()))
  last = pools[pools.size - 1]
  Forecast {
    next_advances: advances(game.pool, pools[0]),
    new_shrimp: shrimp_in(pools[0]).difference(shrimp_in(game.pool)),
    shrimp_by_tide: pools.map(pool => shrimp_in(pool).size),
    doomed: last.missing_species(),
    least_cover: Species.all.map(species => last.cover(species)).min() else 0,
    pools,
  }
}

pub spec fn pool_after(start: Pool, tides: Int) -> Pool {
  if tides <= 0 { start } else { after_tide(pool_after(start, tides - 1)) }
}

// They're the pools after each of these tides, up to the first in which a crust has died out.
spec fn runs_its_course(pools: [Pool], start: Pool, tides: Int) -> Bool {
  1 <= pools.size <= tides
    and (every i, pool in pools { identical(pool, pool_after(start, i + 1)) })
    and (every i in 0..pools.size - 1 { pools[i].missing_species().is_empty() })
    and (pools.size == tides or not pools[pools.size - 1].missing_species().is_empty())
}

fn pools_after(start: Pool, tides: Int) -> List<Pool> {
  require tides > 0
  claim runs_its_course(result, start, tides)

  var pools: List<Pool> = [after_tide(start)]
  while pools.size < tides and pools[pools.size - 1].missing_species().is_empty() {
    pools.push(after_tide(pools[pools.size - 1]))
  }

  pools
}

pub fn Forecast.raises_alarm(self) -> Bool {
  claim result == (not @doomed.is_empty() and @pools.size <= 4)

  not @doomed.is_empty() and @pools.size <= alarm_tides
}
