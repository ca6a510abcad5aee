// Where the arrow keys take the aim.
import ./hex { Hex }

pub type Arrow = left | right | up | down

// How far right and how far down a site is, in half stones and in rows. Each row is set half a
// stone further right than the one above it. An i128 can't overflow here, which the proof needs.
fn step_to(site: Hex, from: Hex) -> (i128, i128) {
  rows = i128(site.r) - from.r
  (2 * (i128(site.q) - from.q) + rows, rows)
}

table lies_toward(arrow: Arrow, step: (i128, i128)) -> Bool {
  :left  | _ => step.0 < 0
  :right | _ => step.0 > 0
  :up    | _ => step.1 < 0
  :down  | _ => step.1 > 0
}

// Of the open sites that lie that way, it takes the nearest one in the nearest row. So Up and Down
// skip no row, and Left and Right skip no site in a row.
pub fn next_site(open: [Hex], from: Hex, arrow: Arrow) -> Hex? {
  claim if result is some(site) {
    open.has(site) and lies_toward(arrow, step_to(site, from))
  } else {
    every site in open { not lies_toward(arrow, step_to(site, from)) }
  }

  ahead = open.filter(site => lies_toward(arrow, step_to(site, from)))
  ahead.min_by(site => {
    (across, rows) = step_to(site, from)
    (rows.abs(), across.abs())
  })
}

spec fn aim_after(open: [Hex], from: Hex, arrows: [Arrow]) -> Hex {
  arrow = arrows.first() else return from
  aim_after(open, next_site(open, from, arrow) else from, arrows[1..])
}

// From anywhere, and whichever sites are open, some run of arrows ends at each one of them.
pub proof fn arrows_reach_every_open_site(open: [Hex], from: Hex, target: Hex) {
  require open.has(target)
  claim aim_after(open, from, route(open, from, target)) == target
}

// Up or down to the target's row, and then along it.
spec fn route(open: [Hex], from: Hex, target: Hex) -> [Arrow] {
  require open.has(target)
  claim aim_after(open, from, result) == target
  decreases ((target.r - from.r).abs(), (target.q - from.q).abs())

  if from == target { return [] }
  arrow: Arrow = if target.r < from.r {
    :up
  } else if target.r > from.r {
    :down
  } else if target.q < from.q {
    :left
  } else {
    :right
  }

  [arrow] + route(open, next_site(open, from, arrow) else from, target)
}
