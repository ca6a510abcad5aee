// What changed in a tide, for the page to show.
import ./hex { Hex }
import ./pool { Pool }
import ./species { Species }

// `sources` are the touching patches that the species grew from.
pub data Advance { place: Hex, species: Species, sources: List<Hex> }

pub fn advances(before: Pool, after: Pool) -> List<Advance> {
  after.patches.filter_map((place, patch) => {
    species = try patch.crust
    if before.crust_at(place) == species { return none }
    sources = place.neighbors().filter(other => before.crust_at(other) == species)
    some(Advance { place, species, sources })
  })
}
