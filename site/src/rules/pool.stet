// The patches in the pool, and what lives on each.
import ./hex { Hex }
import ./species { Species }

pub type Ground = face | crevice | ridge

// `siege` counts the tides in a row for which this crust has held out against its rival.
pub data Patch { ground: Ground, crust: Species? = none, siege: Size = 0 }

// A pool knows where its patches are, but not when they came.
pub data Pool { patches: Map<Hex, Patch> = Map() }

pub fn Pool.crust_at(self, place: Hex) -> Species? { (try @patches.get(place)).crust }

// How many patches a species holds.
pub fn Pool.cover(self, species: Species) -> Int {
  @patches.count((_, patch) => patch.crust == species)
}

pub fn Pool.missing_species(self) -> List<Species> {
  claim every species: Species {
    result.has(species) == (every _, patch in @patches { patch.crust != species })
  }

  Species.all.filter(species => @cover(species) == 0)
}
