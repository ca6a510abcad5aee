// The sites where a stone may go, and their marks. These are large, so that they can be read on a
// phone, where the picture is a third of its size.
import browser
import ../rules/hex { Hex }
import ../rules/marks { Mark, Omen }
import ./layout { site_middle, site_outline }
import ./point { Point }
import ./shapes { Pen, add_line, draw_outlined_text, fill, fill_circle, fill_polygon, ink, stroke }

// These match the forecast's gains and losses, which style.css colors.
const gain_color = "#8ff0b0"
const loss_color = "#ff9d94"

pub fn draw_open_site(pen: Pen, site: Hex, mark: Mark) {
  fill_polygon(pen, site_outline(site, 8.0), "rgb(160 230 245 / 0.07)", rounding: 0.15)
  stroke(pen, "rgb(160 230 245 / 0.3)", 2.0)
  middle = site_middle(site)
  match (mark.omen, mark.gain) {
    (none, 0) => draw_plus(pen, middle)
    (none, gain) => draw_gain(pen, middle, gain)
    (some(omen), 0) => draw_omen(pen, middle, omen)
    (some(omen), gain) => {
      draw_omen(pen, middle - Point(0.0, 26.0), omen)
      draw_gain(pen, middle + Point(0.0, 23.0), gain)
    }
  }
}

fn draw_plus(pen: Pen, middle: Point) {
  pen.begin_path()
  for arm in [Point(9.0, 0.0), Point(0.0, 9.0)] { add_line(pen, middle - arm, middle + arm) }
  stroke(pen, "rgb(160 230 245 / 0.5)", 2.5)
}

fn draw_gain(pen: Pen, middle: Point, gain: Int) {
  (text, color) = if gain > 0 { ("+{gain}", gain_color) } else { ("−{-gain}", loss_color) }
  draw_outlined_text(pen, text, middle + Point(0.0, 18.0), color, 50, 7.0)
}

fn draw_omen(pen: Pen, middle: Point, omen: Omen) {
  pen.save()
  pen.translate(middle.x, middle.y)
  match omen {
    :rescue => draw_heart(pen)
    :danger => draw_warning_triangle(pen)
  }

  pen.restore()
}

fn draw_heart(pen: Pen) {
  pen.begin_path()
  pen.move_to(0, 23)
  pen.bezier_curve_to(-46, -6, -17, -37, 0, -13)
  pen.bezier_curve_to(17, -37, 46, -6, 0, 23)
  stroke(pen, ink, 7.0)
  fill(pen, "#5cf07a")
}

fn draw_warning_triangle(pen: Pen) {
  fill_polygon(
    pen,
    [Point(0.0, -29.0), Point(31.0, 23.0), Point(-31.0, 23.0)],
    "#ff4d42",
    rounding: 0.1,
  )
  stroke(pen, ink, 3.5)
  pen.begin_path()
  add_line(pen, Point(0.0, -10.0), Point(0.0, 3.0))
  stroke(pen, "white", 6.5)
  fill_circle(pen, Point(0.0, 14.0), 3.8, "white")
}
