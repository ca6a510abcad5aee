// Taking moves back, and laying them again, on the page.
import random
import test_tabs
import ./onlooker { look_at_stone }
import ./player {
  aim_at, click_site, hand, is_aiming, open_page, open_pool, patches, play, saved_record, tap_site,
  text_of,
}
import ./rules/earlier_saves { saved_before_redo }
import ./rules/eight_shapes
import ./rules/game { Move }
import ./rules/hex { Hex }
import ./rules/samples { first_moves, taken_back_to }
import ./rules/save { write_save }

with test_tabs

test "Undo takes back the stone, its tide and its points" {
  tab = open_pool(eight_shapes.unplayed)
  expect tab.is_disabled("Undo")
  play(tab, [Move { slot: 1, turns: 2, site: Hex(-1, 0) }])
  tab.click("Slab")
  tab.click("Undo")
  expect text_of(tab, ".scoreboard dd") == "0 | 1 | 0 of 24" and tab.is_disabled("Undo")
  expect look_at_stone(tab, Hex(-1, 0)) == "~~~~~~~" and look_at_stone(tab, Hex(0, 0)) == "sssss#s"
  click_site(tab, Hex(-1, 0))
  expect look_at_stone(tab, Hex(-1, 0)) == ".#s##.#"
}

test "Undo and Try again keep the pool, its deal and its best score" {
  set_time_limit(120s)
  whole = eight_shapes.chase_39
  tab = open_pool(first_moves(whole, 23))
  play(tab, whole.moves[23..])
  expect saved_record(tab) == whole
  for _ in 0..2 { tab.click("Undo") }
  expect saved_record(tab) == taken_back_to(whole, 22)
  expect text_of(tab, "#shore, #score") == "The Chase · best 39 | 26"

  // Both stones are back in the hand as they were turned, and having used Undo costs nothing.
  click_site(tab, whole.moves[22].site)
  tab.press("1")
  click_site(tab, whole.moves[23].site)
  expect saved_record(tab) == whole and text_of(tab, "#score") == "39"
  tab.click("Try again")
  expect saved_record(tab) == taken_back_to(whole, 0)
  expect text_of(tab, "#shore, #score") == "The Chase · best 39 | 0"
}

test "a game saved before there was Redo can be undone by a held U, reloaded and redone" {
  set_time_limit(120s)
  tab = open_page(saved_before_redo(eight_shapes.winning(12)))
  expect text_of(tab, "#score") == "39" and tab.is_disabled("Redo")
  tab.key_down("u")
  for _ in 0..14 { tab.key_repeat("u") }
  tab.key_up("u")
  tab.reload()
  expect text_of(tab, ".scoreboard dd") == "0 | 1 | 0 of 24" and tab.is_enabled("Redo")
  for _ in 0..13 { tab.press("shift+u") }
  expect text_of(tab, ".scoreboard dd") == "39 | 3 | 12 of 24" and patches(tab) == "21 | 32 | 28"
  expect hand(tab) == "Cove | Neck | Neck" and tab.is_disabled("Redo")
}

test "Redo ignores what's picked, turned and aimed, and leaves nothing aimed" {
  set_time_limit(120s)
  tab = open_pool(eight_shapes.winning(12))
  for _ in 0..2 { tab.press("u") }
  expect text_of(tab, "#score, #tide") == "34 | 10 of 24"
  for key in ["h", "3", "r"] { tab.press(key) }
  expect tab.is_visible("Lay stone")
  tab.click("Redo")
  expect text_of(tab, "#score, #tide") == "36 | 11 of 24" and patches(tab) == "16 | 29 | 31"
  expect hand(tab) == "Nook | Neck | Neck"
  expect not tab.is_visible("Lay stone") and not is_aiming(tab)
  play(tab, eight_shapes.winning(12).moves[11..])
  expect text_of(tab, "#score") == "39" and saved_record(tab) == eight_shapes.winning(12)
}

test "aiming by mouse or finger, or a click that lays nothing, leaves the moves waiting" {
  set_time_limit(120s)
  tab = open_pool(taken_back_to(eight_shapes.winning(2), 0))
  click_site(tab, Hex(0, 0))
  tap_site(tab, Hex(2, 0))
  aim_at(tab, Hex(-1, 0))
  expect is_aiming(tab)
  tab.press("shift+u")
  expect saved_record(tab) == taken_back_to(eight_shapes.winning(2), 1) and not is_aiming(tab)
}

test "laying a stone by hand drops the waiting moves, even if it's the same move" {
  set_time_limit(120s)
  tab = open_pool(eight_shapes.winning(12))
  for _ in 0..3 { tab.click("Undo") }

  // Undo has left the tenth stone picked and turned.
  click_site(tab, eight_shapes.winning(12).moves[9].site)
  expect text_of(tab, "#score, #tide") == "34 | 10 of 24" and tab.is_disabled("Redo")
  tab.reload()
  expect tab.is_disabled("Redo") and saved_record(tab) == eight_shapes.winning(10)
}

test "a win that's waiting sets no best score until it's redone" {
  set_time_limit(120s)
  tab = open_pool(taken_back_to(eight_shapes.winning(24), 23))
  expect text_of(tab, "#shore, #score") == "The Cradle | 72"
  tab.click("Redo")
  expect text_of(tab, "#shore, #score") == "The Cradle · best 80 | 80" and tab.is_disabled("Redo")
}

test "the keys still work once the button that was pressed is disabled" {
  tab = open_pool(eight_shapes.winning(1))
  tab.click("Undo")
  tab.press("shift+u")
  expect text_of(tab, "#tide") == "1 of 24"
  for button in ["Undo", "Redo"] { tab.click(button) }
  tab.press("u")
  expect text_of(tab, "#tide") == "0 of 24"
}

test "with nothing to undo or redo, the keys don't save today's deal for tomorrow" {
  tab = open_page(none)
  for key in ["u", "shift+u"] { tab.press(key) }
  expect tab.stored(:local, "game") is none
}

test "no run of Undo, Redo, Try again and reloads loses a move, in either of two tabs" {
  set_time_limit(240s)
  whole = eight_shapes.losing(10)
  tabs = [0, 1].map(_ => open_pool(whole))
  var rng = random.new(each(1, 2)), tide = 10, has_tried_again = false
  for _ in 0..30 {
    tab = tabs[rng.below(2)]
    match rng.below(6) {
      0 => tab.reload()
      1 => {
        tab.press("u")
        tide = max(tide - 1, 0)
      }
      2 if tide == 10 => {
        tab.click("Try again")
        tide = 0
        has_tried_again = true
      }
      else => {
        tab.press("shift+u")
        tide = min(tide + 1, 10)
      }
    }

    score = first_moves(whole, tide).replay().score()
    expect text_of(tab, "#score, #tide") == "{score} | {tide} of 24"
    expect saved_record(tab) == taken_back_to(whole, tide)
  }

  expect has_tried_again
}

test "Undo and Redo keep a move that another tab has just saved, before this one hears of it" {
  (button, tide) = each(("Undo", 1), ("Redo", 3))
  tab = open_pool(taken_back_to(eight_shapes.winning(3), 2))
  tab.store(:local, "game", write_save(taken_back_to(eight_shapes.winning(4), 2)), is_heard: false)
  tab.click(button)
  expect saved_record(tab) == taken_back_to(eight_shapes.winning(4), tide)
}

test "Undo and Redo work when the browser has no room to save" {
  set_time_limit(120s)
  tab = open_pool(eight_shapes.unplayed)
  tab.set_storage_full(true)
  play(tab, eight_shapes.winning(3).moves)
  for key in ["u", "u", "shift+u"] { tab.press(key) }
  expect text_of(tab, "#tide") == "2 of 24" and tab.is_enabled("Redo")
}
