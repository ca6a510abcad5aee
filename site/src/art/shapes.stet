// Shapes that the rest of the art is made from.
import browser
import math { tau }
import ./point { Point }

pub type Pen = CanvasRenderingContext2D

// The dark edge that keeps a number or a mark clear of whatever is behind it.
pub const ink = "#0d1822"

// Things that are each turned this far from the last spread evenly, as a sunflower's seeds do.
pub const golden_angle = 2.39996

// The `add_` functions add to the current path, so that many shapes can be filled as one.
pub fn add_circle(pen: Pen, middle: Point, radius: F64) {
  pen.move_to(middle.x + radius, middle.y)
  pen.arc(middle.x, middle.y, radius, 0, tau)
}

// `rounding` is how much of each side goes into each corner's curve, up to a half.
pub fn add_polygon(pen: Pen, corners: [Point], rounding: F64 = 0.0) {
  for i, corner in corners {
    from = corner.toward(corners[(i - 1).floor_mod(corners.size)], rounding)
    to = corner.toward(corners[(i + 1) % corners.size], rounding)
    if i == 0 { pen.move_to(from.x, from.y) } else { pen.line_to(from.x, from.y) }
    pen.quadratic_curve_to(corner.x, corner.y, to.x, to.y)
  }

  pen.close_path()
}

pub fn add_line(pen: Pen, from: Point, to: Point) {
  pen.move_to(from.x, from.y)
  pen.line_to(to.x, to.y)
}

// It's made of whole pixels, so that clipping to it leaves no seam.
pub fn add_box_round(pen: Pen, middle: Point, reach: Point) {
  to_pixels = pen.get_transform()
  corner = (middle - reach) * to_pixels.a + Point(to_pixels.e, to_pixels.f)
  size = reach * 2.0 * to_pixels.a
  pen.save()
  pen.reset_transform()
  pen.rect(corner.x.floor(), corner.y.floor(), size.x.ceil() + 1.0, size.y.ceil() + 1.0)
  pen.restore()
}

pub fn fill(pen: Pen, color: Str) {
  pen.fill_style = color
  pen.fill()
}

pub fn stroke(pen: Pen, color: Str, width: F64) {
  pen.stroke_style = color
  pen.line_width = width
  pen.line_cap = :round
  pen.line_join = :round
  pen.stroke()
}

// These two leave their shape as the current path, so a `stroke` after one outlines it.
pub fn fill_circle(pen: Pen, middle: Point, radius: F64, color: Str) {
  pen.begin_path()
  add_circle(pen, middle, radius)
  fill(pen, color)
}

pub fn fill_polygon(pen: Pen, corners: [Point], color: Str, rounding: F64 = 0.0) {
  pen.begin_path()
  add_polygon(pen, corners, rounding: rounding)
  fill(pen, color)
}

// `foot` is the middle of the text's baseline.
pub fn draw_outlined_text(pen: Pen, text: Str, foot: Point, color: Str, size: Int, edge: F64) {
  pen.save()
  pen.font = "bold {size}px system-ui, sans-serif"
  pen.text_align = :center
  pen.stroke_style = ink
  pen.line_width = edge
  pen.stroke_text(text, foot.x, foot.y)
  pen.fill_style = color
  pen.fill_text(text, foot.x, foot.y)
  pen.restore()
}

// An uneven ring of points, which makes a pebble once it's rounded.
pub fn lump(middle: Point, radius: F64, sides: Int = 7) -> List<Point> {
  List.filled_by(sides, i => {
    angle = (F64(i) / F64(sides) + middle.noise(0)) * tau
    middle + Point.polar(angle, radius * (0.85 + 0.3 * middle.noise(i + 1)))
  })
}

// Wipes a canvas, gives it this many pixels, and returns a pen whose origin is in its middle.
pub fn fresh_pen(canvas: HTMLCanvasElement, size: Point, scale: F64) -> Pen {
  canvas.width = max(size.x, 1.0)
  canvas.height = max(size.y, 1.0)
  pen = canvas.get_context("2d") else panic("this browser can't draw on a canvas")
  pen.translate(size.x / 2.0, size.y / 2.0)
  pen.scale(scale, scale)
  pen
}

// Draws now, and again whenever the browser has wiped the canvas, as it does when its graphics are
// reset.
pub fn keep_drawn(canvas: HTMLCanvasElement, draw: later nonblocking fn()) {
  draw()
  canvas.on_contextrestored(_ => draw())
}
