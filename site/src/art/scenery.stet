// What never moves: the pool's floor, and the rocks round it.
import browser
import math { tau }
import ../rules/basin { sites }
import ./layout { site_outline }
import ./shapes { Pen, add_line, add_polygon, fill_circle, fill_polygon, lump, stroke }
import ./point { Point }

// A point on the water's edge, which is a soft hexagon, or `beyond` that edge.
pub fn shoreline(angle: F64, beyond: F64) -> Point {
  Point.polar(angle, 528.0 + 16.0 * (6.0 * angle).cos() + 8.0 * (5.0 * angle + 1.0).sin() + beyond)
}

pub fn water_outline(beyond: F64) -> List<Point> {
  List.filled_by(60, i => shoreline(F64(i) * tau / 60.0, beyond))
}

pub fn draw_scenery(pen: Pen) {
  fill_circle(pen, Point {}, 9000.0, "#0d151d")
  draw_floor(pen)
  for row in reverse 0..6 { draw_boulders(pen, row) }
  draw_starfish(pen, shoreline(2.45, 40.0), 40.0, "#b9603c")
  draw_starfish(pen, shoreline(5.62, 52.0), 30.0, "#7d5a9e")
}

fn draw_floor(pen: Pen) {
  water = pen.create_radial_gradient(0, 0, 80, 0, 0, 570)
  water.add_color_stop(0, "#0a3350")
  water.add_color_stop(0.7, "#0f4c68")
  water.add_color_stop(1, "#237f8d")
  pen.fill_style = water
  pen.begin_path()
  add_polygon(pen, water_outline(45.0))
  pen.fill()

  for i in 0..420 {
    pebble = Point {}.scattered(540.0, i)
    color = if i % 3 == 0 { "rgb(0 14 30 / 0.14)" } else { "rgb(160 225 225 / 0.06)" }
    fill_polygon(pen, lump(pebble, 2.0 + 13.0 * pebble.noise(0).powi(3)), color, rounding: 0.5)
  }

  pen.begin_path()
  for site in sites { add_polygon(pen, site_outline(site, 6.0), rounding: 0.15) }
  stroke(pen, "rgb(170 230 240 / 0.06)", 2.0)
}

// Rows that are further from the water are larger and darker, and fade into the page.
fn draw_boulders(pen: Pen, row: Int) {
  count = 46 - 2 * row
  depth = F64(row)
  for i in 0..count {
    middle = shoreline(
      (F64(i) + depth * 0.4) * tau / F64(count),
      36.0 + depth * (56.0 + 9.0 * depth),
    ).scattered(13.0, 0)
    radius = (36.0 + 24.0 * middle.noise(1)) * (1.0 + 0.26 * depth)
    draw_boulder(pen, middle, radius, 8.0 + (17.0 + 8.0 * middle.noise(2)) * 0.58.powi(row))
    if row == 0 and middle.noise(3) < 0.4 { draw_barnacles(pen, middle) }
  }
}

fn draw_boulder(pen: Pen, middle: Point, radius: F64, lightness: F64) {
  outline = lump(middle, radius)
  top = middle - Point(0.35, 0.55) * radius
  hue = 200.0 + 25.0 * middle.noise(4)
  fill_polygon(pen, outline.map(it => it + Point(5.0, 10.0)), "rgb(2 10 18 / 0.4)", rounding: 0.4)
  fill_polygon(pen, outline, "hsl({hue} 20% {lightness}%)", rounding: 0.3)
  fill_polygon(
    pen,
    outline.map(it => it.toward(top, 0.25)),
    "hsl({hue} 17% {lightness * 1.2}%)",
    rounding: 0.3,
  )
}

fn draw_barnacles(pen: Pen, middle: Point) {
  for i in 0..6 {
    spot = middle.scattered(24.0, i + 10)
    radius = 2.5 + 3.0 * spot.noise(0)
    fill_polygon(pen, lump(spot, radius), "#8d9797")
    fill_circle(pen, spot, radius * 0.4, "#263039")
  }
}

fn draw_starfish(pen: Pen, middle: Point, radius: F64, color: Str) {
  outline = List.filled_by(
    10,
    i => middle + Point.polar(
      F64(i) * tau / 10.0 + middle.x,
      if i % 2 == 0 { radius } else { radius * 0.32 },
    ),
  )
  fill_polygon(pen, outline.map(it => it + Point(2.0, 4.0)), "rgb(2 10 18 / 0.5)", rounding: 0.25)
  fill_polygon(pen, outline, color, rounding: 0.25)
  pen.begin_path()
  for i in 0..10 by 2 { add_line(pen, middle, middle.toward(outline[i], 0.75)) }
  pen.save()
  pen.set_line_dash([0.1, 5.5])
  stroke(pen, "rgb(255 235 210 / 0.6)", 2.6)
  pen.restore()
}
