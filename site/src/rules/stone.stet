// A stone is seven patches: one in the middle, and six round it.
import ./hex { Hex }
import ./pool { Ground, Patch }
import ./species { Species }

// A pattern gives the middle patch and then the rest, clockwise. `o` is a crevice and `^` a ridge.
pub table Shape | label: Str | pattern: Str {
  slab          | "Slab"     | "......."
  nook          | "Nook"     | ".o....."
  twins         | "Twins"    | ".o..o.."
  wall          | "Wall"     | "^^..^.."
  neck          | "Neck"     | ".^^.^^."
  cove          | "Cove"     | ".^o^..."
  knuckle       | "Knuckle"  | "^......"
  ledge         | "Ledge"    | ".^^.o.."
  triplets      | "Triplets" | ".o.o.o."
}

// Sixths of a full turn, clockwise.
pub type Turns = Int where 0 <= it < 6

pub data Stone { patches: [Patch; 7] }

// The stones that a pool begins with already have a crust. The player's are bare.
pub fn Stone.new(pattern: Str, turns: Turns = 0, crust: Species? = none) -> Stone {
  claim if crust is none { result.is_bare() }

  // A turn leaves the middle, and moves each patch of the rim one place on.
  claim result.patches[0].ground == ground_for(pattern[0])
  claim every side in 0..6 {
    result.patches[1 + (side + turns) % 6].ground == ground_for(pattern[1 + side])
  }

  var patches = [Patch { ground: :ridge }; 7]
  for i in 0..7 {
    ground = ground_for(pattern[if i == 0 { 0 } else { 1 + (i - 1 - turns).floor_mod(6) }])
    if ground != :ridge { patches[i] = Patch { ground, crust } }
  }

  Stone { patches }
}

pub spec fn Stone.is_bare(self) -> Bool {
  every patch in @patches { patch.crust is none }
}

table ground_for(letter: u8) -> Ground {
  'o'  => :crevice
  '^'  => :ridge
  else => :face
}

// Where a stone's patches go if it's laid at this site, in the order of its pattern.
pub fn places_under(site: Hex) -> [Hex; 7] {
  claim every place: Hex { result.has(place) == is_under(place, site) }

  middle = Hex(2 * site.q - site.r, site.q + 3 * site.r)
  rim = middle.neighbors()
  [middle, rim[0], rim[1], rim[2], rim[3], rim[4], rim[5]]
}

// A stone covers the patch at the middle of its site, and those that touch that one.
pub spec fn is_under(place: Hex, site: Hex) -> Bool {
  (q, r) = (place.q - (2 * site.q - site.r), place.r - (site.q + 3 * site.r))
  -1 <= q <= 1 and -1 <= r <= 1 and -1 <= q + r <= 1
}

pub proof fn stones_never_overlap(one: Hex, other: Hex, place: Hex) {
  claim if is_under(place, one) and is_under(place, other) { one == other }
}
