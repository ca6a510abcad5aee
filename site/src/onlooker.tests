// What the page tests share for reading the canvas.
import test_tabs { BrowserTab, TestColor, css, wait }
import ./art/layout { corner_point, patch_middle }
import ./art/point { Point }
import ./player { pixel_in }
import ./rules/hex { Hex }
import ./rules/pool { Patch, Pool }
import ./rules/shrimp { Corner, shrimp_in }
import ./rules/stone { places_under }

pub fn color_at(tab: BrowserTab, point: Point) -> TestColor { colors_at(tab, [point])[0] }

pub fn colors_at(tab: BrowserTab, points: [Point]) -> List<TestColor> {
  box = tab.bounding_box(css("#pool"))
  points.map(point => {
    pixel = pixel_in(box, point)
    tab.color_at(css("#pool"), pixel.x, pixel.y)
  })
}

// What a patch looks like: s, c or m for a crust, `.` for pale rock, `#` for the dark rock of a
// ridge or an empty crevice, and `~` for water.
pub fn look_at(tab: BrowserTab, place: Hex) -> Str {
  look_at_point(tab, patch_middle(place) + Point(1.0, 2.0))
}

pub fn look_at_point(tab: BrowserTab, point: Point) -> Str {
  TestColor { r, g, b, .. } = color_at(tab, point)
  if r > g + 20 and r > b + 20 {
    return if g > b + 15 { "s" } else { "c" }
  }

  if g > r + 30 and g >= b { return "m" }
  if b > r + 45 { "~" } else if r > 120 { "." } else { "#" }
}

// Waits for the pool to settle, and reads a stone in the order of its pattern.
pub fn look_at_stone(tab: BrowserTab, site: Hex) -> Text {
  wait(2.5s)
  places_under(site).map(place => look_at(tab, place)).join("")
}

// The five pieces of a crevice's ring, clockwise from the top.
pub fn look_at_ring(tab: BrowserTab, place: Hex) -> Text {
  offsets = List.filled_by(5, i => Point.polar((F64(i) * 72.0 - 54.0).to_radians(), 18.0))
  offsets.map(offset => look_at_point(tab, patch_middle(place) + offset)).join("")
}

// Every corner of every patch, including those at the water's edge.
pub fn corners_of(pool: Pool) -> List<Corner> { corners_around(pool.patches.keys()) }

pub fn corners_around(places: [Hex]) -> List<Corner> {
  var corners = List<Corner>()
  for q in -12..=12 {
    for r in -12..=12 {
      for is_right in [false, true] { corners.push(Corner { place: Hex(q, r), is_right }) }
    }
  }

  corners.filter(corner => corner.places().any(place => places.has(place)))
}

fn shrimp_over(point: Point, shrimp: Set<Corner>) -> Int {
  disc_radius = 20.0
  shrimp.keys().count(corner => (corner_point(corner) - point).length() < disc_radius)
}

// A shrimp lies on a blue disc. Its pale back arches over the corner, unless the next one hides it.
pub fn shrimp_seen(tab: BrowserTab, corners: [Corner]) -> Set<Corner> {
  var seen = Set<Corner>()
  for i, color in colors_at(tab, corners.map(corner_point)) {
    if color.b >= 170 and color.b > color.g + 15 { seen.add(corners[i]) }
  }

  for corner in seen {
    back = corner_point(corner) - Point(0.0, 9.0)
    if shrimp_over(back, seen) == 1 { expect color_at(tab, back).r > 240 }
  }

  seen
}

fn look_of(patch: Patch?) -> Str {
  Patch { ground, crust, .. } = patch else return "~"
  match crust {
    some(:sponge) => "s"
    some(:coral) => "c"
    some(:sea_mat) => "m"
    none => if ground == :face { "." } else { "#" }
  }
}

// A shrimp's disc can reach the middle of a small patch.
pub fn look_beside_shrimp(tab: BrowserTab, place: Hex, shrimp: Set<Corner>) -> Str {
  points = [Point(1.0, 2.0), Point(-1.0, -2.0)].map(offset => patch_middle(place) + offset)
  clear = points.first_where(it => shrimp_over(it, shrimp) == 0) else panic("shrimp hide the patch")
  look_at_point(tab, clear)
}

pub fn expect_patches_drawn(tab: BrowserTab, pool: Pool, sites: [Hex]) {
  shrimp = shrimp_in(pool)
  for site in sites {
    for place in places_under(site) {
      expect look_beside_shrimp(tab, place, shrimp) == look_of(pool.patches.get(place))
    }
  }
}
