// A shrimp, curled round the corner where it has settled.
import browser
import math { tau }
import ../rules/shrimp { Corner }
import ./layout { corner_point }
import ./shapes { Pen, add_line, fill_circle, fill_polygon, stroke }
import ./point { Point }

const shell = "#fffaf2"
const band = "#ffb08f"
const ink = "#33202e"

// The painter's claims are about calls of this, so it mustn't leave a shrimp out or add one.
pub fn draw_shrimp_at(pen: Pen, corner: Corner, size: F64, time: F64) {
  claim draw_shrimp(_, corner_point(corner), size) called
  claim draw_shrimp.calls.size <= 1

  draw_shrimp(pen, corner_point(corner), size, time)
}

pub fn draw_shrimp(pen: Pen, corner: Point, size: F64, time: F64) {
  phase = time * 2.0 + corner.noise(0) * tau
  pen.save()
  pen.translate(corner.x, corner.y)
  pen.scale(0.88 * size, 0.88 * size)
  if corner.noise(1) < 0.5 { pen.scale(-1, 1) }
  pen.rotate(corner.noise(2) - 0.5 + 0.12 * phase.sin())
  fill_circle(pen, Point {}, 21.0, "#1c55b0")
  stroke(pen, "#0c2654", 2.0)
  draw_feelers(pen, phase)
  draw_body(pen, 0.52 + 0.025 * (phase * 1.7).sin())
  pen.restore()
}

fn draw_feelers(pen: Pen, phase: F64) {
  pen.begin_path()
  for leg in 0..4 {
    hip = Point(6.0 - 3.5 * F64(leg), -6.0)
    add_line(pen, hip, hip + Point.polar(1.2 + 0.25 * (phase * 3.0 + F64(leg)).sin(), 7.5))
  }

  for reach in [1.0, 0.8] {
    pen.move_to(13, -8)
    pen.quadratic_curve_to(
      24.0 * reach,
      0,
      14.0 * reach + 2.0 * (phase + reach * 9.0).sin(),
      12.0 * reach,
    )
  }

  stroke(pen, shell, 1.1)
}

// The segments run along an arc from the tail to the head, each `curl` radians from the last.
fn draw_body(pen: Pen, curl: F64) {
  tail_angle = -1.7 - 5.0 * curl
  tail = Point.polar(tail_angle, 11.0)
  fan = [
    tail,
    tail + Point.polar(tail_angle - 2.4, 12.0),
    tail + Point.polar(tail_angle - 1.85, 8.0),
    tail + Point.polar(tail_angle - 1.3, 12.0),
  ]
  fill_polygon(pen, fan, shell, rounding: 0.15)
  for i in reverse 0..6 {
    segment = Point.polar(-1.7 - F64(i) * curl, 9.5 + 0.3 * F64(i))
    fill_circle(pen, segment, 5.8 - 0.56 * F64(i), if i % 2 == 1 { band } else { shell })
  }

  head = [
    Point(-2.0, -16.0), Point(8.0, -14.0), Point(21.0, -11.0), Point(8.0, -4.5), Point(-2.0, -4.0),
  ]
  fill_polygon(pen, head, shell, rounding: 0.35)
  fill_circle(pen, Point(9.5, -10.5), 1.8, ink)
}
