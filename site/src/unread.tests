// What the page says when it can't read what was saved.
import json
import test_tabs { BoundingBox, BrowserTab, css, open_blank_tab, role }
import ./player { click_site, text_of }
import ./rules/hex { Hex }
import ./rules/samples { cradle_106, first_moves }

with test_tabs

const of_the_game = "Your saved game couldn't be read."
const of_the_bests = "Your best scores couldn't be read."

const good_bests = `[["cradle",150]]`
const damaged_bests = `[["cradle",150],["islands",120],["chase","x"]]`

fn open_with(game: Str?, bests: Str?, size: (Int, Int) = (1366, 768)) -> BrowserTab {
  tab = open_blank_tab()
  tab.resize(size.0, size.1)
  tab.set_frame_rate(2)
  tab.store(:local, "game", game)
  tab.store(:local, "best", bests)
  tab.visit("/")
  tab
}

fn cut_short(text: Str) -> Text { text[..text.size - 20] }

// Going by the role checks that a screen reader is told.
fn messages(tab: BrowserTab) -> Text { tab.texts(role(:alert)).join("") }

test "a game that's cut short is told of in sight, until a stone is laid" {
  set_time_limit(120s)
  (width, height) = each((1366, 768), (640, 360), (360, 640))
  game = cut_short(json.encode(first_moves(cradle_106, 12)))
  tab = open_with(game, good_bests, size: (width, height))
  expect text_of(tab, "#shore, #tide") == "The Cradle · best 150 | 0 of 24"
  expect messages(tab) == of_the_game
  BoundingBox { x, y, width: across, height: down } = tab.bounding_box(role(:alert))
  expect 0.0 <= x <= F64(width) - across and 0.0 <= y <= F64(height) - down
  click_site(tab, Hex(-1, 0))
  expect text_of(tab, "#tide") == "1 of 24" and messages(tab) == ""
  tab.reload()
  expect text_of(tab, "#tide") == "1 of 24" and messages(tab) == ""
}

test "one damaged best score is told of, and the game isn't blamed" {
  tab = open_with(json.encode(first_moves(cradle_106, 23)), damaged_bests)
  expect text_of(tab, "#score, #tide") == "100 | 23 of 24" and messages(tab) == of_the_bests
}
