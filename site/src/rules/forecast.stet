// What the next few tides would bring, if no further stones were laid.
import ./advance { Advance, advances }
import ./game { Game, Move, last_tide }
import ./shrimp { Corner, shrimp_in }
import ./species { Species }
import ./tide { after_tide }

const tides_ahead = 4

// It stops where the game would, so any species that are `doomed` die out at its last tide.
pub data Forecast {
  next_advances: List<Advance> = [],
  new_shrimp: Set<Corner> = Set(),
  shrimp_by_tide: List<Int> = [],
  doomed: List<Species> = [],
  least_cover: Int = 0,
}

// With no move, it's the forecast for the pool as it stands.
pub fn Forecast.new(game: Game, move: Move?) -> Forecast {
  var forecast = Forecast {}
  if game.is_over() { return forecast }
  var pool = if move is some(planned) { game.pool_with(planned) } else { game.pool }
  for tide in 0..min(tides_ahead, last_tide - game.tides()) {
    pool = after_tide(pool)
    shrimp = shrimp_in(pool)
    if tide == 0 {
      forecast.next_advances = advances(game.pool, pool)
      forecast.new_shrimp = shrimp.difference(shrimp_in(game.pool))
    }

    forecast.shrimp_by_tide.push(shrimp.size)
    forecast.doomed = pool.missing_species()
    if not forecast.doomed.is_empty() { break }
  }

  forecast.least_cover = Species.all.map(species => pool.cover(species)).min() else 0
  forecast
}
