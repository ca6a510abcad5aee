// Marks that help the player choose a move.
import browser
import ../rules/advance { Advance }
import ../rules/basin { with_stone }
import ../rules/forecast { Forecast }
import ../rules/hex { Hex }
import ../rules/pool { Pool }
import ../rules/stone { Stone }
import ./crust { colors_of }
import ./layout { corner_point, patch_middle, site_middle, site_outline }
import ./point { Point }
import ./shapes { Pen, add_circle, add_line, add_polygon, fill_polygon, stroke }
import ./stones { draw_tops }

pub data Guides { open_sites: List<Hex>, held: (Hex, Stone)?, forecast: Forecast }

pub fn draw_open_site(pen: Pen, site: Hex) {
  fill_polygon(pen, site_outline(site, 8.0), "rgb(160 230 245 / 0.07)", rounding: 0.15)
  stroke(pen, "rgb(160 230 245 / 0.3)", 2.0)
  middle = site_middle(site)
  pen.begin_path()
  for arm in [Point(9.0, 0.0), Point(0.0, 9.0)] { add_line(pen, middle - arm, middle + arm) }
  stroke(pen, "rgb(160 230 245 / 0.5)", 2.5)
}

// The stone that's being aimed, and what its tide would do.
pub fn draw_preview(pen: Pen, guides: Guides, time: F64) {
  (site, stone) = guides.held else return
  draw_held_stone(pen, site, stone)
  for advance in guides.forecast.next_advances { draw_arrow(pen, advance) }
  for corner in guides.forecast.new_shrimp { draw_shrimp_ring(pen, corner_point(corner), time) }
}

fn draw_held_stone(pen: Pen, site: Hex, stone: Stone) {
  pen.begin_path()
  add_polygon(pen, site_outline(site, 0.0), rounding: 0.1)
  stroke(pen, "#c9f5ff", 7.0)
  draw_tops(pen, with_stone(Pool {}, site, stone))
}

// An arrowhead in the crust's color, just inside the patch that it would take.
fn draw_arrow(pen: Pen, advance: Advance) {
  (from, to) = (patch_middle(advance.sources[0]), patch_middle(advance.place))
  along = Point.polar((to - from).angle(), 1.0)
  across = Point(-along.y, along.x) * 9.0
  base = from.toward(to, 0.5)
  colors = colors_of(advance.species)
  fill_polygon(
    pen,
    [base + across, base + along * 17.0, base - across],
    colors.body,
    rounding: 0.15,
  )
  stroke(pen, "#13202e", 2.0)
}

fn draw_shrimp_ring(pen: Pen, corner: Point, time: F64) {
  pen.save()
  pen.begin_path()
  add_circle(pen, corner, 12.0)
  stroke(pen, "#1c55b0", 7.0)
  pen.set_line_dash([0.1, 9.32])
  pen.line_dash_offset = time * -12.0
  stroke(pen, "white", 4.0)
  pen.restore()
}
