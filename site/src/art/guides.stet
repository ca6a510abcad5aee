// Marks that help the player choose a move.
import browser
import ../rules/basin { with_stone }
import ../rules/hex { Hex }
import ../rules/pool { Pool }
import ../rules/stone { Stone }
import ./layout { site_middle, site_outline }
import ./point { Point }
import ./shapes { Pen, add_line, add_polygon, fill_polygon, stroke }
import ./stones { draw_tops }

pub data Guides { open_sites: List<Hex> = [], held: (Hex, Stone)? = none }

pub fn draw_open_site(pen: Pen, site: Hex) {
  fill_polygon(pen, site_outline(site, 8.0), "rgb(160 230 245 / 0.07)", rounding: 0.15)
  stroke(pen, "rgb(160 230 245 / 0.3)", 2.0)
  middle = site_middle(site)
  pen.begin_path()
  for arm in [Point(9.0, 0.0), Point(0.0, 9.0)] { add_line(pen, middle - arm, middle + arm) }
  stroke(pen, "rgb(160 230 245 / 0.5)", 2.5)
}

pub fn draw_held_stone(pen: Pen, site: Hex, stone: Stone) {
  pen.begin_path()
  add_polygon(pen, site_outline(site, 0.0), rounding: 0.1)
  stroke(pen, "#c9f5ff", 7.0)
  draw_tops(pen, with_stone(Pool {}, site, stone))
}
