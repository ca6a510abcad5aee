// Bare stone: slabs, ridges and crevices. The light comes from the top left.
import browser
import math { tau }
import ../rules/hex { Hex }
import ../rules/stone { places_under }
import ./layout { patch_middle, patch_outline, site_middle, site_outline }
import ./shapes { Pen, add_circle, add_polygon, fill, fill_polygon, stroke }
import ./point { Point }

const rounding = 0.1

pub fn draw_slab_shadow(pen: Pen, site: Hex) {
  outline = site_outline(site, 1.0).map(it => it + Point(9.0, 24.0))
  fill_polygon(pen, outline, "rgb(2 16 30 / 0.35)", rounding: 0.25)
}

// The slabs in front of this one hide its side.
pub fn draw_slab_side(pen: Pen, site: Hex) {
  outline = site_outline(site, 1.0).map(it => it + Point(0.0, 13.0))
  fill_polygon(pen, outline, "#3d4a55", rounding: rounding)
}

pub fn draw_slab(pen: Pen, site: Hex) {
  middle = site_middle(site)
  color = "hsl(210 10% {56.0 + 6.0 * middle.noise(0)}%)"
  fill_polygon(pen, site_outline(site, 1.5), color, rounding: rounding)

  pen.begin_path()
  for speck in 0..40 {
    add_circle(pen, middle.scattered(66.0, speck), 0.6 + middle.noise(-speck))
  }

  fill(pen, "rgb(30 40 55 / 0.2)")

  pen.begin_path()
  for place in places_under(site) {
    add_polygon(
      pen,
      patch_outline(place).map(it => it.toward(patch_middle(place), 0.1)),
      rounding: 0.2,
    )
  }

  fill(pen, "rgb(255 250 240 / 0.15)")
}

// This goes over the crusts, so that the stones still show when they're overgrown.
pub fn draw_seam(pen: Pen, site: Hex) {
  pen.begin_path()
  add_polygon(pen, site_outline(site, 0.5), rounding: rounding)
  stroke(pen, "rgb(15 25 40 / 0.2)", 2.0)
}

pub fn draw_ridge(pen: Pen, place: Hex) {
  middle = patch_middle(place)
  foot = patch_outline(place).map(it => it.toward(middle, 0.06))
  peak = middle.scattered(5.0, 0) + Point(-2.0, -8.0)
  fill_polygon(pen, foot.map(it => it + Point(2.0, 4.0)), "rgb(10 15 25 / 0.35)", rounding: 0.15)
  fill_polygon(pen, foot, "#2b3340")
  for i, corner in foot {
    next = foot[(i + 1) % 6]
    facing = (corner.toward(next, 0.5) - middle).angle()
    fill_polygon(pen, [corner, next, peak], "hsl(220 16% {29.0 - 13.0 * (facing - 0.9).cos()}%)")
  }

  fill_polygon(pen, foot.map(it => peak.toward(it, 0.24)), "#6f7a8e")
}

pub fn draw_crevice(pen: Pen, place: Hex) {
  middle = patch_middle(place)
  fill_polygon(pen, crack(middle, 26.0, 18.0), "#aab2ba", rounding: 0.3)
  stroke(pen, "rgb(15 25 40 / 0.4)", 1.5)
  fill_polygon(pen, crack(middle, 23.5, 14.5), "#36404f", rounding: 0.1)
  fill_polygon(pen, crack(middle, 21.0, 12.0).map(it => it + Point(0.5, 2.0)), "#0c1119")
}

// A jagged hole that's pointed at both ends.
fn crack(middle: Point, length: F64, width: F64) -> List<Point> {
  along = Point.polar(middle.noise(0) * tau, 1.0)
  across = Point(-along.y, along.x)
  List.filled_by(12, i => {
    round =
      Point.polar(F64(i) * tau / 12.0, if i % 6 == 0 { 1.0 } else { 0.72 + 0.3 * middle.noise(i) })
    middle + along * (round.x * length) + across * (round.y * width * 1.1)
  })
}
