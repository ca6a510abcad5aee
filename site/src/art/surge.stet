// The animation of a move: a splash, the crusts creeping forward, and the shrimp settling again.
// An `age` is the time in seconds since the stone was laid.
import browser
import ../rules/advance { Advance }
import ../rules/shrimp { Corner }
import ./layout { corner_point, patch_middle }
import ./point { Point }
import ./scenery { water_outline }
import ./shapes { Pen, add_circle, add_polygon, draw_outlined_text, stroke }
import ./shrimp_art { draw_shrimp, draw_shrimp_at }

pub const growth_ends = 1.0
pub const surge_ends = 1.8

// Goes smoothly from 0 at `start` to 1 at `end`.
pub fn ease(age: F64, start: F64, end: F64) -> F64 {
  share = ((age - start) / (end - start)).clamp(0.0, 1.0)
  share * share * (3.0 - 2.0 * share)
}

pub fn draw_splash(pen: Pen, middle: Point, age: F64) {
  pen.save()
  pen.begin_path()
  add_polygon(pen, water_outline(-12.0))
  pen.clip()
  for speed in [520.0, 380.0, 260.0] {
    pen.begin_path()
    add_circle(pen, middle, 70.0 + speed * age)
    stroke(pen, "rgb(200 245 255 / {0.3 * (1.0 - ease(age, 0.0, 1.4))})", speed / 90.0 + 8.0 * age)
  }

  pen.restore()
}

// The middles of the edges that the crusts cross.
pub fn crossings(advances: [Advance]) -> List<Point> {
  advances.flat_map(
    it => it.sources.map(source => patch_middle(source).toward(patch_middle(it.place), 0.5))
  )
}

// Limits the pen to the ground that the crusts have covered so far.
pub fn clip_to_growth(pen: Pen, starts: [Point], age: F64) {
  pen.begin_path()
  for start in starts {
    add_circle(pen, start, 62.0 * ease(age, 0.1 * start.noise(0), growth_ends))
  }

  pen.clip()
}

pub fn draw_settling_shrimp(
  pen: Pen,
  before: Set<Corner>,
  after: Set<Corner>,
  age: F64,
  time: F64,
) {
  for corner in before.difference(after) { draw_leaving_shrimp(pen, corner, age, time) }
  for corner in after {
    invariant every done in after { _rest.has(done) or draw_shrimp_at(_, done) called }

    size = if before.has(corner) { 1.0 } else { ease(age, 0.5, 0.9) }
    bounce = 0.3 * (ease(age, 0.7, 0.95) - ease(age, 0.95, 1.3))
    draw_shrimp_at(pen, corner, size + bounce, time)
  }

  for corner in after { draw_point_scored(pen, corner_point(corner), age) }
}

fn draw_leaving_shrimp(pen: Pen, corner: Corner, age: F64, time: F64) {
  draw_shrimp(pen, corner_point(corner), 1.0 - ease(age, 0.1, 0.5), time)
}

fn draw_point_scored(pen: Pen, corner: Point, age: F64) {
  y = corner.y - 24.0 - 34.0 * ease(age, 0.7, surge_ends)
  pen.save()
  pen.global_alpha = ease(age, 0.8, 1.0) - ease(age, 1.4, surge_ends)
  draw_outlined_text(pen, "+1", Point(corner.x, y), "white", 30, 6.0)
  pen.restore()
}
