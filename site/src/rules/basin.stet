// Where stones may go, and what laying one does.
import ./hex { Hex }
import ./pool { Pool }
import ./stone { Stone, places_under }

const radius = 3

// Every site that has room for a stone, row by row.
pub const sites: List<Hex> = all_sites()

fn all_sites() -> List<Hex> {
  var found = List<Hex>()
  for r in -radius..=radius {
    for q in -radius..=radius {
      if Hex(q, r).ring() <= radius { found.push(Hex(q, r)) }
    }
  }

  found
}

pub fn has_stone(pool: Pool, site: Hex) -> Bool {
  places_under(site).any(place => pool.patches.has(place))
}

// A stone goes on an empty site that's beside another stone.
pub fn is_open(pool: Pool, site: Hex) -> Bool {
  sites.has(site)
    and not has_stone(pool, site)
    and site.neighbors().any(other => has_stone(pool, other))
}

pub fn laid_sites(pool: Pool) -> List<Hex> { sites.filter(site => has_stone(pool, site)) }
pub fn open_sites(pool: Pool) -> List<Hex> { sites.filter(site => is_open(pool, site)) }

pub fn with_stone(pool: Pool, site: Hex, stone: Stone) -> Pool {
  claim if stone.is_bare() and not has_stone(pool, site) {
    every place: Hex { result.crust_at(place) == pool.crust_at(place) }
  }

  var patches = pool.patches
  for i, place in places_under(site) { patches[place] = stone.patches[i] }
  Pool { patches }
}
