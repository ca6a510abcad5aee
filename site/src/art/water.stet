// What moves in the water. Each of these depends only on the time, which is in seconds.
import browser
import math { pi, tau }
import ./shapes { Pen, add_polygon, fill_polygon, golden_angle, stroke }
import ./point { Point }
import ./scenery { shoreline }

// Wavering loops of sunlight on the floor.
pub fn draw_sunlight(pen: Pen, time: F64) {
  for i in 0..46 {
    middle = Point.polar(F64(i) * golden_angle, 68.0 * (F64(i) + 0.5).sqrt())
    phase = time * 0.6 + middle.noise(0) * tau
    loop_of_light = List.filled_by(6, side => {
      angle = F64(side) * tau / 6.0 + F64(i)
      middle + Point.polar(angle, 50.0 + 14.0 * (phase + middle.noise(side) * tau).sin())
    })

    pen.begin_path()
    add_polygon(pen, loop_of_light, rounding: 0.5)
    stroke(pen, "rgb(170 240 255 / {0.025 + 0.02 * phase.sin()})", 5.0)
  }
}

pub fn draw_weed(pen: Pen, time: F64) {
  for angle in [0.5, 1.55, 2.64, 3.68, 4.74, 5.8] {
    for frond in -2..=2 {
      root = shoreline(angle + F64(frond) * 0.018, 4.0)
      sway = 0.22 * (time * 0.9 + root.noise(0) * 3.0).sin()
      draw_frond(pen, root, angle + pi + F64(frond) * 0.5, sway)
    }
  }
}

fn draw_frond(pen: Pen, root: Point, heading: F64, sway: F64) {
  length = 26.0 + 16.0 * root.noise(1)
  waist = root + Point.polar(heading + sway, length)
  tip = waist + Point.polar(heading + 3.0 * sway, length)
  across = Point.polar(heading + pi / 2.0, 8.0)
  color = "hsl({80.0 + 40.0 * root.noise(2)} 32% 30%)"
  fill_polygon(pen, [root, root, waist + across, tip, waist - across], color, rounding: 0.5)
}
