import test_tabs
import ./onlooker { look_at_stone }
import ./player { click_site, open_page, open_pool, play, saved_record, tap_site, text_of }
import ./rules/eight_shapes
import ./rules/samples { first_moves, taken_back_to }

with test_tabs

test "Undo takes back the stone, its tide and its points" {
  tab = open_pool(eight_shapes.unplayed)
  expect tab.is_disabled("Undo")
  play(tab, [Move { slot: 1, turns: 2, site: Hex(-1, 0) }])
  tab.click("Slab")
  tab.click("Undo")
  expect text_of(tab, ".scoreboard dd") == "0 | 1 | 0 of 24" and tab.is_disabled("Undo")
  expect look_at_stone(tab, Hex(-1, 0)) == "~~~~~~~" and look_at_stone(tab, Hex(0, 0)) == "sssss#s"
  click_site(tab, Hex(-1, 0))
  expect look_at_stone(tab, Hex(-1, 0)) == ".#s##.#"
}

test "Undo and Try again keep the pool, its deal and its best score" {
  set_time_limit(120s)
  whole = eight_shapes.chase_39
  tab = open_pool(first_moves(whole, 23))
  play(tab, whole.moves[23..])
  expect saved_record(tab) == whole
  for _ in 0..2 { tab.click("Undo") }
  expect saved_record(tab) == taken_back_to(whole, 22)
  expect text_of(tab, "#shore, #score") == "The Chase · best 39 | 26"

  // Both stones are back in the hand as they were turned, and having used Undo costs nothing.
  click_site(tab, whole.moves[22].site)
  tab.press("1")
  click_site(tab, whole.moves[23].site)
  expect saved_record(tab) == whole and text_of(tab, "#score") == "39"
  tab.click("Try again")
  expect saved_record(tab) == taken_back_to(whole, 0)
  expect text_of(tab, "#shore, #score") == "The Chase · best 39 | 0"
}

test "two tabs can take turns at one game" {
  set_time_limit(120s)
  whole = eight_shapes.islands_40
  tabs = [0, 1].map(_ => open_pool(first_moves(whole, 0)))
  for i in 0..4 { play(tabs[i % 2], whole.moves[i..i + 1]) }
  expect saved_record(tabs[0]) == first_moves(whole, 4)
  for tab in tabs { expect text_of(tab, "#tide") == "4 of 24" }
}

test "a first game is still there after a reload" {
  tab = open_page(none)
  click_site(tab, Hex(-1, 0))
  before = tab.screen()
  tab.reload()
  expect text_of(tab, "#tide") == "1 of 24" and tab.screen() == before
}

test "a game in progress in any pool goes on to the same end" {
  set_time_limit(120s)
  (whole, figures) = each(
    (eight_shapes.cradle_79, "79 | 42 of the patches | 42 of the patches | 25 of the patches"),
    (eight_shapes.islands_40, "40 | 57 of the patches | 45 of the patches | 47 of the patches"),
    (eight_shapes.chase_39, "39 | 56 of the patches | 30 of the patches | 51 of the patches"),
  )
  tab = open_pool(first_moves(whole, 22))
  play(tab, whole.moves[22..])
  expect text_of(tab, "#score, .cover") == figures
}

test "a move in another tab shows here, and drops the stone that was being aimed" {
  set_time_limit(120s)
  tab = open_pool(eight_shapes.unplayed)
  other = open_pool(eight_shapes.unplayed)
  tap_site(tab, Hex(1, 1))
  expect tab.is_visible("Lay stone")
  click_site(other, Hex(-1, 0))
  expect text_of(tab, "#tide") == "1 of 24" and not tab.is_visible("Lay stone")
}

test "a save that can't be read gives a new game" {
  bad_slot = `{"shore":"cradle","seed":1,"moves":[{"slot":3,"turns":0,"site":{"q":-1,"r":0}}]}`
  tab = open_page(each("nonsense", bad_slot))
  click_site(tab, Hex(-1, 0))
  expect text_of(tab, "#tide") == "1 of 24"
}

test "play goes on from the last good move of a damaged save" {
  var damaged = eight_shapes.winning(3)
  damaged.moves[1].site = Hex(9, 9)
  tab = open_pool(damaged)
  click_site(tab, Hex(-1, 0))
  expect text_of(tab, "#tide") == "2 of 24"
}

test "the game goes on when the browser has no room to save it" {
  tab = open_pool(eight_shapes.unplayed)
  tab.set_storage_full(true)
  play(tab, eight_shapes.winning(2).moves)
  expect text_of(tab, "#tide") == "2 of 24"
}
