import math

// A position in the picture, measured from the middle of the pool, with y pointing down.
pub data Point { x: F64 = 0.0, y: F64 = 0.0 }
pub Point is vector

pub fn Point.new(x: F64, y: F64) -> Point { Point { x, y } }
pub fn Point.polar(angle: F64, length: F64) -> Point { Point(angle.cos(), angle.sin()) * length }

pub fn Point.length(self) -> F64 { (@x * @x + @y * @y).sqrt() }
pub fn Point.dot(self, other: Point) -> F64 { @x * other.x + @y * other.y }
pub fn Point.angle(self) -> F64 { @y.atan2(@x) }
pub fn Point.toward(self, other: Point, share: F64) -> Point { self + (other - self) * share }

// A number from 0 to 1 that looks random, but is always the same for one point and one salt. That
// keeps each speck and pore in its place when the pool is drawn again.
pub fn Point.noise(self, salt: Int) -> F64 {
  wave = (@x * 0.129 + @y * 0.782 + F64(salt) * 37.719).sin() * 43758.5453
  wave - wave.floor()
}

// A point somewhere within `reach` of this one.
pub fn Point.scattered(self, reach: F64, salt: Int) -> Point {
  self + Point.polar(@noise(salt) * math.tau, @noise(salt + 1000).sqrt() * reach)
}

pub fn average(points: [Point]) -> Point {
  var total = Point {}
  for point in points { total += point }
  total / F64(points.size)
}
