// Shrimp settle at the corners where all three species meet.
import ./hex { Hex, touches }
import ./pool { Pool }
import ./species { Species }

// Three patches meet at each corner of the grid. Every corner is named after just one of them, from
// whose middle it lies below, or below and to the right.
pub data Corner { place: Hex, is_right: Bool }

pub fn Corner.places(self) -> [Hex; 3] {
  (q, r) = (@place.q, @place.r)
  [@place, Hex(q, r + 1), if @is_right { Hex(q + 1, r) } else { Hex(q - 1, r + 1) }]
}

pub fn shrimp_in(pool: Pool) -> Set<Corner> {
  claim every corner: Corner { result.has(corner) == all_three_meet(pool, corner) }

  var corners = Set<Corner>()
  for place, _ in pool.patches {
    invariant every corner: Corner {
      corners.has(corner) == (all_three_meet(pool, corner) and not _rest.has(corner.place))
    }

    below = Corner { place, is_right: false }
    right = Corner { place, is_right: true }
    if has_three_crusts(pool, below) { corners.add(below) }
    if has_three_crusts(pool, right) { corners.add(right) }
  }

  corners
}

fn has_three_crusts(pool: Pool, corner: Corner) -> Bool {
  claim result == all_three_meet(pool, corner)

  places = corner.places()
  a = pool.crust_at(places[0]) else return false
  b = pool.crust_at(places[1]) else return false
  c = pool.crust_at(places[2]) else return false
  a != b and b != c and c != a
}

pub spec fn all_three_meet(pool: Pool, corner: Corner) -> Bool {
  is_at(pool, corner, :sponge) and is_at(pool, corner, :coral) and is_at(pool, corner, :sea_mat)
}

spec fn is_at(pool: Pool, corner: Corner, species: Species) -> Bool {
  any place: Hex {
    has_corner(place, corner) and pool.crust_at(place) == species
  }
}

spec fn has_corner(place: Hex, corner: Corner) -> Bool {
  step = (place.q - corner.place.q, place.r - corner.place.r)
  step == (0, 0) or step == (0, 1) or step == (if corner.is_right { (1, 0) } else { (-1, 1) })
}

// Two pools are `==` if they have the same patches, in whatever order those were added.
pub proof fn shrimp_ignore_order(a: Pool, b: Pool) {
  require a == b
  claim every corner: Corner { all_three_meet(a, corner) == all_three_meet(b, corner) }
}

// The next three show that Corner names each real corner of the grid, and names it only once.
pub proof fn patches_at_a_corner_touch(corner: Corner, a: Hex, b: Hex) {
  claim if has_corner(a, corner) and has_corner(b, corner) { a == b or touches(a, b) }
}

pub proof fn touching_patches_share_a_corner(a: Hex, b: Hex, c: Hex) {
  require touches(a, b) and touches(b, c) and touches(c, a)
  claim any place in [a, b, c] {
    joins(Corner { place, is_right: false }, a, b, c)
      or joins(Corner { place, is_right: true }, a, b, c)
  }
}

pub proof fn no_corner_has_two_names(a: Hex, b: Hex, c: Hex, one: Corner, other: Corner) {
  require touches(a, b) and touches(b, c) and touches(c, a)
  claim if joins(one, a, b, c) and joins(other, a, b, c) { one == other }
}

spec fn joins(corner: Corner, a: Hex, b: Hex, c: Hex) -> Bool {
  has_corner(a, corner) and has_corner(b, corner) and has_corner(c, corner)
}
