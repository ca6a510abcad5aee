// Marks that help the player choose a move.
import browser
import ../rules/advance { Advance }
import ../rules/basin { with_stone }
import ../rules/forecast { Forecast }
import ../rules/glimpse { Glimpse }
import ../rules/hex { Hex }
import ../rules/marks { Mark }
import ../rules/pool { Pool }
import ../rules/stone { Stone }
import ./crust { colors_of, draw_siege_ring }
import ./layout { corner_point, patch_middle, patch_outline, site_outline }
import ./point { Point }
import ./shapes { Pen, add_circle, add_polygon, fill_polygon, stroke }
import ./stones { draw_tops }

pub data Guides {
  open_sites: List<Hex>,
  marks: Map<Hex, Mark>,
  aimed: (Hex, Stone)?,
  forecast: Forecast,
  glimpse: Glimpse?,
}

// The stone that's being aimed, and what its tide would do.
pub fn draw_preview(pen: Pen, guides: Guides, time: F64) {
  (site, stone) = guides.aimed else return
  outline_stone(pen, site)
  draw_tops(pen, with_stone(Pool {}, site, stone))
  for advance in guides.forecast.next_advances { draw_arrow(pen, advance) }
  for corner in guides.forecast.new_shrimp { draw_shrimp_ring(pen, corner_point(corner), time) }
}

// While looking ahead, the aimed stone is already in the pool that's drawn.
pub fn draw_outlines(pen: Pen, guides: Guides, glimpse: Glimpse) {
  if guides.aimed is some((site, _)) { outline_stone(pen, site) }
  for place in glimpse.changed { outline_patch(pen, place) }

  // A ring comes so near its patch's edge that an outline would hide a piece of it.
  for place, patch in glimpse.pool.patches {
    if patch.ground == :crevice and patch.crust is some(species) {
      draw_siege_ring(pen, place, species, patch.siege)
    }
  }
}

fn outline_stone(pen: Pen, site: Hex) {
  pen.begin_path()
  add_polygon(pen, site_outline(site, 0.0), rounding: 0.1)
  stroke(pen, "#c9f5ff", 7.0)
}

// It's just inside the patch, so that it's clear which side of an edge has changed.
fn outline_patch(pen: Pen, place: Hex) {
  middle = patch_middle(place)
  pen.begin_path()
  add_polygon(pen, patch_outline(place).map(it => it.toward(middle, 0.08)), rounding: 0.1)
  stroke(pen, "#13202e", 7.5)
  stroke(pen, "white", 4.0)
}

// An arrowhead in the crust's color, just inside the patch that it would take.
fn draw_arrow(pen: Pen, advance: Advance) {
  (from, to) = (patch_middle(advance.sources[0]), patch_middle(advance.place))
  along = Point.polar((to - from).angle(), 1.0)
  across = Point(-along.y, along.x) * 9.0
  base = from.toward(to, 0.5)
  colors = colors_of(advance.species)
  fill_polygon(
    pen,
    [base + across, base + along * 17.0, base - across],
    colors.body,
    rounding: 0.15,
  )
  stroke(pen, "#13202e", 2.0)
}

fn draw_shrimp_ring(pen: Pen, corner: Point, time: F64) {
  pen.save()
  pen.begin_path()
  add_circle(pen, corner, 12.0)
  stroke(pen, "#1c55b0", 7.0)
  pen.set_line_dash([0.1, 9.32])
  pen.line_dash_offset = time * -12.0
  stroke(pen, "white", 4.0)
  pen.restore()
}
