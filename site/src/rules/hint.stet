// Suggests a move by trying the forecast for each one.
import ./basin { open_sites }
import ./forecast { Forecast }
import ./game { Game, Move, hand_size }
import ./hex { Hex }
import ./stone { Stone }

const hint_tides = 4

pub fn suggest(game: Game) -> Move? {
  claim if result is some(move) { game.allows(move.site) }
  claim if result is none {
    every site: Hex { not game.allows(site) }
  }

  distinct_moves(game).max_by(move => merit(Forecast(game, move, tides: hint_tides)))
}

// Staying alive comes first. After that it's shrimp, and room for the weakest crust until it's
// safe.
fn merit(forecast: Forecast) -> (Bool, Int, Int) {
  safe_cover = 12
  worth = 2 * forecast.shrimp_by_tide.sum() + min(forecast.least_cover, safe_cover)
  (forecast.doomed.is_empty(), forecast.shrimp_by_tide.size, worth)
}

// Many stones look the same after a turn, and those are only tried once.
fn distinct_moves(game: Game) -> List<Move> {
  claim every move in result { game.allows(move.site) }
  claim if result.is_empty() {
    every site: Hex { not game.allows(site) }
  }

  var moves = List<Move>(), tried = List<Stone>()
  if game.is_over() { return moves }
  open = open_sites(game.pool)
  for slot in 0..hand_size {
    invariant if slot == 0 { tried.is_empty() } else { moves.size >= open.size }

    for turns in 0..6 {
      invariant if slot == 0 and turns == 0 { tried.is_empty() } else { moves.size >= open.size }

      stone = Stone(game.hand[slot].pattern, turns: turns)
      if tried.has(stone) { continue }
      tried.push(stone)
      moves += open.map(site => Move { slot, turns, site })
    }
  }

  moves
}
