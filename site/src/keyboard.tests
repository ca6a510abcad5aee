import random
import test_tabs { css }
import ./onlooker { look_at_stone }
import ./player { Means, aim_at, aim_by, open_pool, patches, saved_record, text_of }
import ./rules/eight_shapes
import ./rules/game { Game, Move }
import ./rules/hint { suggest }
import ./rules/nine_shapes
import ./rules/samples { first_moves, record_of, taken_back_to }
import ./rules/shore { Shore }

with test_tabs

test "a stone can be picked, turned, aimed, laid and taken back by keys" {
  tab = open_pool(eight_shapes.unplayed)
  for key in ["enter", "2", "r", "r", "r", "shift+r", "left", "enter", "enter"] { tab.press(key) }
  expect text_of(tab, "#tide") == "1 of 24" and look_at_stone(tab, Hex(-1, 0)) == ".#s##.#"
  tab.press("u")
  tab.press("u")
  expect text_of(tab, "#tide") == "0 of 24"
}

test "Enter on a button presses it, and doesn't lay the stone" {
  tab = open_pool(eight_shapes.unplayed)
  tab.press("left")
  tab.press_in("Turn", "enter")
  expect text_of(tab, "#tide") == "0 of 24" and tab.is_visible("Lay stone")
  tab.press_in(css("#pool"), "space")
  expect text_of(tab, "#tide") == "1 of 24"
}

test "no key plays on once the game is over" {
  tab = open_pool(eight_shapes.losing(10))
  for key in ["left", "enter", "h", "enter"] { tab.press(key) }
  expect text_of(tab, "#tide") == "10 of 24"
}

test "a hint aims a stone that helps, and comes back after the mouse has crossed the pool" {
  tab = open_pool(eight_shapes.losing(6))
  expect text_of(tab, ".outlook p") == "Sea mat would die out in 4 tides!"
  tab.click("Hint")
  aim_at(tab, Hex(3, -1))
  aim_at(tab, Hex(4, -1))
  expect text_of(tab, "#tide, .outlook p") == "6 of 24 | All three would live to tide 14."
  tab.click("Lay stone")
  expect text_of(tab, "#tide") == "7 of 24"
}

test "each number picks its own stone, and each arrow aims its own way" {
  tab = open_pool(eight_shapes.unplayed)
  for (number, arrow, site) in [
    (3, "right", Hex(2, 0)), (1, "up", Hex(0, -1)), (2, "down", Hex(-1, 1)),
    (1, "left", Hex(-1, 0)),
  ] {
    tab.press("{number}")
    tab.press(arrow)
    tab.press("enter")
    expect saved_record(tab).moves == [Move { slot: number - 1, turns: 0, site }]
    tab.press("u")
  }
}

test "a hint lays the suggested stone, turned as suggested" {
  record = first_moves(eight_shapes.cradle_79, 6)
  hinted = suggest(record.replay()) else panic("there's no hint")
  expect hinted.slot != 0 and hinted.turns != 0
  tab = open_pool(record)
  for key in ["h", "enter"] { tab.press(key) }
  expect saved_record(tab).moves == record.moves + [hinted]
}

test "hints alone win The Chase" {
  set_time_limit(240s)
  tab = open_pool(record_of(:chase, :nine_shapes, 20878, []))
  for _ in 0..24 {
    for key in ["h", "enter"] { tab.press(key) }
  }

  expect first_moves(saved_record(tab), 3)
    == record_of(:chase, :nine_shapes, 20878, [(0, 0, 2, -2), (0, 0, 1, 0), (0, 1, 1, -2)])
  expect text_of(tab, "#shore, #score, .ending h2") == "The Chase · best 25 | 25 | All three lived!"
  expect patches(tab) == "113 | 25 | 12"
}

// The keys that lead to each site that the arrows can reach.
fn routes(open: [Hex], start: Hex) -> Map<Hex, List<Text>> {
  var found = Map<Hex, List<Text>>(), waiting: List<(Hex, List<Text>)> = [(start, [])]
  while waiting.pop() is some((from, keys)) {
    for command in commands {
      if command.id is :aim(arrow)
          and next_site(open, from, arrow) is some(site)
          and not found.has(site) {
        found[site] = keys + [command.keys]
        waiting.push((site, found[site]))
      }
    }
  }

  found
}

fn reachable(open: [Hex], start: Hex) -> Set<Hex> { Set.of(routes(open, start).keys()) }

test "the arrow keys reach a hole with stones all round it, and every site from every other" {
  open = open_sites(nine_shapes.ringed_hole.replay().pool)
  last_laid = Hex(-3, 1)
  expect open.size == 16
  for start in open + [last_laid] { expect reachable(open, start) == Set.of(open) }
  tab = open_pool(nine_shapes.ringed_hole)
  expect text_of(tab, "#score, #tide") == "36 | 15 of 24"
  for key in routes(open, last_laid)[Hex(1, -1)] + ["enter"] { tab.press(key) }
  expect text_of(tab, ".scoreboard dd") == "40 | 4 | 16 of 24"
  expect patches(tab) == "17 | 44 | 17"
}

test "Right crosses the whole pool within its row" {
  set_time_limit(120s)
  tab = open_pool(nine_shapes.ringed_hole)
  for key in ["left", "right", "enter"] { tab.press(key) }
  expect saved_record(tab).moves[15].site == Hex(2, 0)
  expect text_of(tab, "#score, #tide") == "40 | 16 of 24" and patches(tab) == "16 | 42 | 18"
}

test "the arrow keys can reach every open site" {
  set_time_limit(120s)
  for seed in 0..300 {
    var game = Game(Shore.all[seed % 3], :nine_shapes, seed), rng = random.new(seed)
    while not game.is_over() {
      open = open_sites(game.pool)
      expect reachable(open, game.last_laid?.0 else Hex {}) == Set.of(open)
      expect game.play(Move { slot: 0, turns: 0, site: open[rng.below(open.size)] })
    }
  }
}

test "on any control, Enter that's held does no more to the game than one press" {
  set_time_limit(120s)
  tab = open_pool(taken_back_to(eight_shapes.losing(6), 3))
  tab.press("up")
  tab.focus(
    each(
      css("#pool"),
      "Lay stone",
      css("[aria-pressed=true]"),
      "Turn",
      "Hint",
      "Undo",
      "Redo",
      "How to play",
      "New pool",
    )
  )
  tab.key_down("enter")
  pressed_once = saved_record(tab)
  for _ in 0..2 { tab.key_repeat("enter") }
  expect saved_record(tab) == pressed_once
}

test "however a stone was aimed, Escape shows the pool as it stands again" {
  set_time_limit(120s)
  tab = open_pool(eight_shapes.losing(6))
  standing = text_of(tab, ".outlook")
  aim_by(tab, Means.all[each(0..Means.all.size)])
  expect text_of(tab, ".outlook") != standing
  for key in ["escape", "enter"] { tab.press(key) }
  expect text_of(tab, ".outlook") == standing and saved_record(tab) == eight_shapes.losing(6)
}
