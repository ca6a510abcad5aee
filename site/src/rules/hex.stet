// A grid of hexagons, in axial coordinates. Patches lie on one such grid, and stones on a coarser
// one.
import json { Json }

pub data Hex { q: Int = 0, r: Int = 0 }
pub Hex is Json

pub fn Hex.new(q: Int, r: Int) -> Hex { Hex { q, r } }

// The six hexagons that touch this one, clockwise.
pub fn Hex.neighbors(self) -> [Hex; 6] {
  [
    Hex(@q + 1, @r),
    Hex(@q, @r + 1),
    Hex(@q - 1, @r + 1),
    Hex(@q - 1, @r),
    Hex(@q, @r - 1),
    Hex(@q + 1, @r - 1),
  ]
}

// How many steps it is from the middle of the grid.
pub fn Hex.ring(self) -> Int { (@q.abs() + @r.abs() + (@q + @r).abs()) / 2 }

// What the claims mean by touching. It doesn't use `neighbors`, so a slip in that list would show.
pub spec fn touches(a: Hex, b: Hex) -> Bool {
  (q, r) = (b.q - a.q, b.r - a.r)
  a != b and -1 <= q <= 1 and -1 <= r <= 1 and -1 <= q + r <= 1
}

// This is only false at the very ends of Int's range.
pub spec fn has_neighbors(hex: Hex) -> Bool {
  Int.min_value() < hex.q < Int.max_value() and Int.min_value() < hex.r < Int.max_value()
}
