// Where stones may go, and what laying one does.
import ./hex { Hex, touches }
import ./pool { Pool }
import ./stone { Stone, is_under, places_under }

const radius = 3

// Every site that has room for a stone, row by row.
pub const sites: List<Hex> = all_sites()

fn all_sites() -> List<Hex> {
  var found = List<Hex>()
  for r in -radius..=radius {
    for q in -radius..=radius {
      if Hex(q, r).ring() <= radius { found.push(Hex(q, r)) }
    }
  }

  found
}

pub fn has_stone(pool: Pool, site: Hex) -> Bool {
  claim result == is_covered(pool, site)

  places_under(site).any(place => pool.patches.has(place))
}

spec fn is_covered(pool: Pool, site: Hex) -> Bool {
  any place: Hex { is_under(place, site) and pool.patches.has(place) }
}

// The 37 sites that are within three steps of the middle one.
spec fn is_in_basin(site: Hex) -> Bool {
  -3 <= site.q <= 3 and -3 <= site.r <= 3 and -3 <= site.q + site.r <= 3
}

// A stone goes on an empty site that's beside another stone.
pub fn is_open(pool: Pool, site: Hex) -> Bool {
  spec is_beside_a_stone = any other: Hex { touches(site, other) and is_covered(pool, other) }
  claim result == (is_in_basin(site) and not is_covered(pool, site) and is_beside_a_stone)

  sites.has(site)
    and not has_stone(pool, site)
    and site.neighbors().any(other => has_stone(pool, other))
}

pub fn laid_sites(pool: Pool) -> List<Hex> { sites.filter(site => has_stone(pool, site)) }

pub fn open_sites(pool: Pool) -> List<Hex> {
  claim every site: Hex { result.has(site) == is_open(pool, site) }

  sites.filter(site => is_open(pool, site))
}

pub fn with_stone(pool: Pool, site: Hex, stone: Stone) -> Pool {
  claim if stone.is_bare() and not has_stone(pool, site) {
    every place: Hex { result.crust_at(place) == pool.crust_at(place) }
  }

  claim every i, place in places_under(site) { result.patches.get(place) == stone.patches[i] }
  claim every place: Hex {
    is_under(place, site) or result.patches.get(place) == pool.patches.get(place)
  }

  var patches = pool.patches
  for i, place in places_under(site) { patches[place] = stone.patches[i] }
  Pool { patches }
}

// With `tides_ignore_order`, this is why it doesn't matter in which order stones were laid.
pub proof fn stones_ignore_order(pool: Pool, here: Hex, one: Stone, there: Hex, other: Stone) {
  require here != there and is_in_basin(here) and is_in_basin(there)
  claim with_stone(with_stone(pool, here, one), there, other)
    == with_stone(with_stone(pool, there, other), here, one)
}
