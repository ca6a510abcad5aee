// One tide of growth.
import ./hex { Hex, has_neighbors, touches }
import ./pool { Ground, Patch, Pool }
import ./species { Species, beats }

pub const neck_tides = 2
pub const crevice_tides = 5

// Every patch is worked out from the pool as it was, so they all change together.
pub fn after_tide(pool: Pool) -> Pool {
  claim every place: Hex { result.patches.has(place) == pool.patches.has(place) }
  claim every place, patch in pool.patches {
    result.patches.get(place) == grown(patch, crusts_around(pool, place))
  }

  claim every place: Hex { changes_fairly(pool, result, place) }
  claim every place, patch in pool.patches { respects_ground(patch, result.patches[place]) }
  claim every place, patch in pool.patches {
    siege_goes_on(pool, place, patch, result.patches[place])
  }

  var patches = Map<Hex, Patch>()
  for place, patch in pool.patches { patches[place] = grown(patch, crusts_around(pool, place)) }
  Pool { patches }
}

fn grown(patch: Patch, around: [Species?]) -> Patch {
  ground = patch.ground
  if ground == :ridge { return patch }
  holder = patch.crust else return Patch { ground, crust: settler(around) }

  attackers = around.count(crust => crust == holder.rival())
  if attackers == 0 {
    Patch { ground, crust: holder }
  } else if patch.siege >= tides_to_take(ground, attackers) - 1 {
    Patch { ground, crust: holder.rival() }
  } else {
    Patch { ground, crust: holder, siege: patch.siege + 1 }
  }
}

// Only one attacker at a time fits through a narrow neck, which is why a neck slows an invasion.
table tides_to_take(ground: Ground, attackers: Int) -> Int {
  :crevice | _ => crevice_tides
  _        | 1 => neck_tides
  _        | _ => 1
}

// Bare rock goes to a crust that touches it, unless that crust's rival touches it too.
fn settler(around: [Species?]) -> Species? {
  Species.all.first_where(species => around.has(species) and not around.has(species.rival()))
}

fn crusts_around(pool: Pool, place: Hex) -> List<Species?> {
  claim every species: Species { result.has(species) == is_touched_by(pool, place, species) }
  claim every species: Species {
    (result.count(crust => crust == species) >= 2) == is_touched_twice_by(pool, place, species)
  }

  place.neighbors().map(neighbor => pool.crust_at(neighbor))
}

spec fn is_touched_by(pool: Pool, place: Hex, species: Species) -> Bool {
  any other: Hex { touches(place, other) and pool.crust_at(other) == species }
}

// A place keeps its crust, or goes to one that was touching it and that beats whatever was there.
pub spec fn changes_fairly(before: Pool, after: Pool, place: Hex) -> Bool {
  match (before.crust_at(place), after.crust_at(place)) {
    (none, none) => true
    (some(_), none) => false
    (none, some(taker)) => is_touched_by(before, place, taker)
    (some(holder), some(taker)) =>
      taker == holder or (beats(taker, holder) and is_touched_by(before, place, taker))
  }
}

// The rock never changes, nothing grows on a ridge, and a crevice holds out until its fifth tide.
spec fn respects_ground(before: Patch, after: Patch) -> Bool {
  is_sheltered = before.ground == :crevice and before.crust is not none and before.siege < 4
  after.ground == before.ground
    and (if before.ground == :ridge or is_sheltered { after.crust == before.crust })
}

// A crust that its rival touches either falls or is one tide nearer to falling. Any other recovers.
spec fn siege_goes_on(pool: Pool, place: Hex, before: Patch, after: Patch) -> Bool {
  if before.ground == :ridge { return true }
  holder = before.crust else return after.siege == 0
  if not is_touched_by(pool, place, holder.rival()) { return after.siege == 0 }
  if after.crust == holder {
    after.siege == before.siege + 1 and after.siege < 5
  } else {
    after.siege == 0
  }
}

// A face falls at once if its rival touches it on two sides or more, and at the second tide in a
// row if on just one.
pub proof fn a_face_falls_on_time(pool: Pool, place: Hex, patch: Patch, holder: Species) {
  require pool.patches.get(place) == patch and has_neighbors(place)
  require patch.ground == :face and patch.crust == holder

  spec rival = holder.rival()
  spec is_worn_down = is_touched_by(pool, place, rival) and patch.siege >= 1
  claim (after_tide(pool).crust_at(place) == rival)
    == (is_touched_twice_by(pool, place, rival) or is_worn_down)
}

spec fn is_touched_twice_by(pool: Pool, place: Hex, species: Species) -> Bool {
  any one: Hex {
    touches(place, one) and pool.crust_at(one) == species and any other: Hex {
      other != one and touches(place, other) and pool.crust_at(other) == species
    }
  }
}

// Bare rock goes to the crust that touches it and beats every other that does. So with all three,
// or none, it stays bare.
pub proof fn bare_rock_goes_to_the_winner(pool: Pool, place: Hex, patch: Patch, species: Species) {
  require pool.patches.get(place) == patch and has_neighbors(place)
  require patch.ground != :ridge and patch.crust is none

  spec beats_the_rest = every other: Species {
    other == species or beats(species, other) or not is_touched_by(pool, place, other)
  }

  claim (after_tide(pool).crust_at(place) == species)
    == (is_touched_by(pool, place, species) and beats_the_rest)
}

// Two pools are `==` if they have the same patches, in whatever order those were added.
pub proof fn tides_ignore_order(a: Pool, b: Pool) {
  require a == b
  require every place, _ in a.patches { has_neighbors(place) }
  claim after_tide(a) == after_tide(b)

  prove every place, _ in a.patches {
    after_tide(a).patches.get(place) == after_tide(b).patches.get(place)
  } by {
    neighbors_ignore_order(a, b, place)
    prove a.patches[place] == b.patches[place]
    prove after_tide(a).patches.get(place) == grown(a.patches[place], crusts_around(a, place))
    prove after_tide(b).patches.get(place) == grown(b.patches[place], crusts_around(b, place))
  }
}

proof fn neighbors_ignore_order(a: Pool, b: Pool, place: Hex) {
  require a == b and has_neighbors(place)
  claim crusts_around(a, place) == crusts_around(b, place)
}
