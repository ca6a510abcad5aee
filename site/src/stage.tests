// Reads the whole canvas back, and compares it with the pool that the rules give.
import test_tabs { BrowserTab, wait }
import ./art/layout { corner_point, patch_middle, site_middle }
import ./player { color_at, colors_at, look_at_point, open_pool, play }
import ./rules/basin { has_stone, sites }
import ./rules/pool { Patch, Pool }
import ./rules/samples { chase_39, cradle_79, first_moves, islands_40, losing, winning }
import ./rules/shrimp { Corner, shrimp_in }
import ./rules/stone { places_under }

with test_tabs

// Between them, these have a stone on every site.
const full_games = [winning(24), cradle_79, islands_40, chase_39]

// Every corner of every patch, including those at the water's edge.
fn corners_of(pool: Pool) -> List<Corner> {
  var corners = List<Corner>()
  for q in -12..=12 {
    for r in -12..=12 {
      for is_right in [false, true] { corners.push(Corner { place: Hex(q, r), is_right }) }
    }
  }

  corners.filter(corner => corner.places().any(place => pool.patches.has(place)))
}

fn shrimp_over(point: Point, shrimp: Set<Corner>) -> Int {
  disc_radius = 20.0
  shrimp.keys().count(corner => (corner_point(corner) - point).length() < disc_radius)
}

// A shrimp lies on a blue disc. Its pale back arches over the corner, unless the next one hides it.
fn shrimp_seen(tab: BrowserTab, corners: [Corner]) -> Set<Corner> {
  var seen = Set<Corner>()
  for i, color in colors_at(tab, corners.map(corner_point)) {
    if color.b >= 170 and color.b > color.g + 15 { seen.add(corners[i]) }
  }

  for corner in seen {
    back = corner_point(corner) - Point(0.0, 9.0)
    if shrimp_over(back, seen) == 1 { expect color_at(tab, back).r > 240 }
  }

  seen
}

test "in each pool, shrimp are drawn at exactly the corners where three species meet" {
  set_time_limit(180s)
  (record, count) = each((winning(24), 8), (islands_40, 5), (chase_39, 7))
  pool = record.replay().pool
  tab = open_pool(record: record)
  wait(1s)
  seen = shrimp_seen(tab, corners_of(pool))
  expect seen == shrimp_in(pool) and seen.size == count
}

test "the shrimp keep up with a tide, an Undo and a change of screen" {
  set_time_limit(180s)
  (before, after) = (winning(6).replay().pool, winning(7).replay().pool)
  corners = corners_of(after)
  expect not shrimp_in(before).difference(shrimp_in(after)).is_empty()
  tab = open_pool(record: winning(6))
  tab.set_frame_rate(10)
  wait(200ms)
  play(tab, winning(7).moves[6..])

  // By now the old ones have left and the new ones have come, and no "+1" hides any.
  wait(800ms)
  expect shrimp_seen(tab, corners) == shrimp_in(after)
  wait(1.5s)
  expect shrimp_seen(tab, corners) == shrimp_in(after)
  tab.click("Undo")
  wait(200ms)
  expect shrimp_seen(tab, corners) == shrimp_in(before)
  tab.resize(390, 800, pixel_ratio: 3.0)
  wait(300ms)
  expect shrimp_seen(tab, corners) == shrimp_in(before)
}

fn look_of(patch: Patch?) -> Str {
  Patch { ground, crust, .. } = patch else return "~"
  match crust {
    some(:sponge) => "s"
    some(:coral) => "c"
    some(:sea_mat) => "m"
    none => if ground == :face { "." } else { "#" }
  }
}

// A shrimp's disc can reach the middle of a small patch.
fn look_beside_shrimp(tab: BrowserTab, place: Hex, shrimp: Set<Corner>) -> Str {
  points = [Point(1.0, 2.0), Point(-1.0, -2.0)].map(offset => patch_middle(place) + offset)
  clear = points.first_where(it => shrimp_over(it, shrimp) == 0) else panic("shrimp hide the patch")
  look_at_point(tab, clear)
}

test "every site in the basin is drawn patch for patch" {
  set_time_limit(180s)
  expect sites.all(site => full_games.any(it => it.moves.any(move => move.site == site)))
  record = full_games[each(0..full_games.size)]
  pool = record.replay().pool
  tab = open_pool(record: record)
  wait(1s)
  shrimp = shrimp_in(pool)
  for site in sites {
    for place in places_under(site) {
      expect look_beside_shrimp(tab, place, shrimp) == look_of(pool.patches.get(place))
    }
  }
}

test "a + is drawn on exactly the sites where a stone may go" {
  record = each(first_moves(islands_40, 0), first_moves(chase_39, 12), losing(10))
  game = record.replay()
  tab = open_pool(record: record)
  wait(1s)
  for site in sites.filter(it => not has_stone(game.pool, it)) {
    middle = color_at(tab, site_middle(site))
    water = color_at(tab, site_middle(site) + Point(6.0, 6.0))
    expect (middle.r > water.r + 30) == game.allows(site)
  }
}
