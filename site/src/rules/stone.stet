// A stone is seven patches: one in the middle, and six round it.
import ./hex { Hex }
import ./pool { Ground, Patch }
import ./species { Species }

// A pattern gives the middle patch and then the rest, clockwise. `o` is a crevice and `^` a ridge.
pub table Shape | label: Str | pattern: Str {
  slab          | "Slab"     | "......."
  nook          | "Nook"     | ".o....."
  twins         | "Twins"    | ".o..o.."
  wall          | "Wall"     | "^^..^.."
  neck          | "Neck"     | ".^^.^^."
  cove          | "Cove"     | ".^o^..."
  knuckle       | "Knuckle"  | "^......"
  ledge         | "Ledge"    | ".^^.o.."
}

// Sixths of a full turn, clockwise.
pub type Turns = Int where 0 <= it < 6

pub data Stone { patches: [Patch; 7] }

// The stones that a pool begins with already have a crust. The player's are bare.
pub fn Stone.new(pattern: Str, turns: Turns = 0, crust: Species? = none) -> Stone {
  claim if crust is none { result.is_bare() }

  var patches = [Patch { ground: :ridge }; 7]
  for i in 0..7 {
    ground = ground_for(pattern[if i == 0 { 0 } else { 1 + (i - 1 - turns).floor_mod(6) }])
    if ground != :ridge { patches[i] = Patch { ground, crust } }
  }

  Stone { patches }
}

pub spec fn Stone.is_bare(self) -> Bool {
  every patch in @patches { patch.crust is none }
}

table ground_for(letter: u8) -> Ground {
  'o'  => :crevice
  '^'  => :ridge
  else => :face
}

// Where a stone's patches go if it's laid at this site, in the order of its pattern.
pub fn places_under(site: Hex) -> [Hex; 7] {
  middle = Hex(2 * site.q - site.r, site.q + 3 * site.r)
  rim = middle.neighbors()
  [middle, rim[0], rim[1], rim[2], rim[3], rim[4], rim[5]]
}
