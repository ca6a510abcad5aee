// Where the stones, the patches and their corners are in the picture.
import math { tau }
import ../rules/basin { sites }
import ../rules/hex { Hex }
import ../rules/shrimp { Corner }
import ./point { Point, average }

pub const stone_radius = 82.0
const stone_width = stone_radius * 1.7320508

// This much of the picture is always in view. A canvas of another shape shows more of the shore.
const least_width = 1050.0
const least_height = 1080.0

pub fn scale_to_fit(width: F64, height: F64) -> F64 {
  min(width / least_width, height / least_height)
}

// The point of the picture that's under a pixel of a canvas of this size.
pub fn point_under(pixel: Point, width: F64, height: F64) -> Point {
  (pixel - Point(width, height) / 2.0) / scale_to_fit(width, height)
}

pub fn site_middle(site: Hex) -> Point {
  Point((F64(site.q) + F64(site.r) / 2.0) * stone_width, F64(site.r) * 1.5 * stone_radius)
}

pub fn site_at(point: Point) -> Hex? {
  sites.first_where(
    site => site.neighbors().all(other => distance(point, site) <= distance(point, other))
  )
}

fn distance(point: Point, site: Hex) -> F64 { (point - site_middle(site)).length() }

pub fn site_outline(site: Hex, inset: F64) -> List<Point> {
  List.filled_by(
    6,
    i => site_middle(site) + Point.polar((F64(i) + 0.5) * tau / 6.0, stone_radius - inset),
  )
}

// This undoes `places_under`, so that a stone's middle patch is at the middle of its site.
fn grid_point(place: Hex) -> Point {
  site_middle(Hex(3 * place.q + place.r, 2 * place.r - place.q)) / 7.0
}

pub fn patch_middle(place: Hex) -> Point { average(patch_outline(place)) }

// Corner i lies between neighbors i and i + 1.
pub fn patch_outline(place: Hex) -> List<Point> {
  around = place.neighbors()
  List.filled_by(6, i => meeting_point([place, around[i], around[(i + 1) % 6]]))
}

pub fn corner_point(corner: Corner) -> Point { meeting_point(corner.places()) }

// Seven regular hexagons make a flower with a zigzag edge. Moving each corner of that zigzag onto
// the line between its two stones makes a true hexagon, and doesn't change which patches touch.
fn meeting_point(places: [Hex; 3]) -> Point {
  point = average(places.map(grid_point))
  [one, other] = Set.of(places.map(site_of)).keys() else return point
  (from, to) = (site_middle(one), site_middle(other))
  across = (to - from) / stone_width
  point - across * (point - from.toward(to, 0.5)).dot(across)
}

// The site whose stone has this patch.
pub fn site_of(place: Hex) -> Hex {
  Hex((3 * place.q + place.r + 3).floor_div(7), (2 * place.r - place.q + 3).floor_div(7))
}
