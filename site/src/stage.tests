// Reads the whole canvas back, and compares it with the pool that the rules give.
import test_tabs { wait }
import ./art/layout { site_middle }
import ./onlooker { color_at, corners_of, expect_patches_drawn, shrimp_seen }
import ./player { open_pool, play }
import ./rules/basin { has_stone, sites }
import ./rules/eight_shapes
import ./rules/marks { Mark, marks_for }
import ./rules/samples { first_moves }
import ./rules/shrimp { shrimp_in }

with test_tabs

// Between them, these have a stone on every site.
const full_games = [
  eight_shapes.winning(24),
  eight_shapes.cradle_79,
  eight_shapes.islands_40,
  eight_shapes.chase_39,
]

test "in each pool, shrimp are drawn at exactly the corners where three species meet" {
  set_time_limit(180s)
  (record, count) =
    each((eight_shapes.winning(24), 8), (eight_shapes.islands_40, 5), (eight_shapes.chase_39, 7))
  pool = record.replay().pool
  tab = open_pool(record)
  wait(1s)
  seen = shrimp_seen(tab, corners_of(pool))
  expect seen == shrimp_in(pool) and seen.size == count
}

test "the shrimp keep up with a tide, an Undo and a change of screen" {
  set_time_limit(180s)
  (before, after) = (eight_shapes.winning(6).replay().pool, eight_shapes.winning(7).replay().pool)
  corners = corners_of(after)
  expect not shrimp_in(before).difference(shrimp_in(after)).is_empty()
  tab = open_pool(eight_shapes.winning(6))
  tab.set_frame_rate(10)
  wait(200ms)
  play(tab, eight_shapes.winning(7).moves[6..])

  // By now the old ones have left and the new ones have come, and no "+1" hides any.
  wait(800ms)
  expect shrimp_seen(tab, corners) == shrimp_in(after)
  wait(1.5s)
  expect shrimp_seen(tab, corners) == shrimp_in(after)
  tab.click("Undo")
  wait(200ms)
  expect shrimp_seen(tab, corners) == shrimp_in(before)
  tab.resize(390, 800, pixel_ratio: 3.0)
  wait(300ms)
  expect shrimp_seen(tab, corners) == shrimp_in(before)
}

test "every site in the basin is drawn patch for patch" {
  set_time_limit(180s)
  expect sites.all(site => full_games.any(it => it.moves.any(move => move.site == site)))
  record = full_games[each(0..full_games.size)]
  pool = record.replay().pool
  tab = open_pool(record)
  wait(1s)
  expect_patches_drawn(tab, pool, sites)
}

test "a + is drawn on exactly the sites where a stone may go, unless a mark takes its place" {
  set_time_limit(120s)
  record = each(
    first_moves(eight_shapes.islands_40, 0),
    first_moves(eight_shapes.chase_39, 12),
    eight_shapes.losing(10),
  )
  game = record.replay()
  (marks, are_off) = (marks_for(game, 0, 0), each(false, true))
  tab = open_pool(record)
  if are_off { tab.press("m") }
  wait(1s)
  for site in sites.filter(it => not has_stone(game.pool, it)) {
    middle = color_at(tab, site_middle(site))
    water = color_at(tab, site_middle(site) + Point(6.0, 6.0))
    is_plain = are_off or marks.get(site) == Mark {}

    // A + is bluish, and no mark is.
    expect (middle.r > water.r + 30 and middle.b > middle.g + 8) == (game.allows(site) and is_plain)
  }
}
