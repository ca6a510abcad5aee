// Keeping the game through a reload, and sharing it between tabs.
import test_tabs
import ./player { click_site, open_page, open_pool, play, saved_record, tap_site, text_of }
import ./rules/earlier_saves { saved_before_triplets }
import ./rules/eight_shapes
import ./rules/hex { Hex }
import ./rules/nine_shapes
import ./rules/samples { first_moves }
import ./rules/save { write_save }

with test_tabs

test "two tabs can take turns at one game" {
  set_time_limit(120s)
  whole = eight_shapes.islands_40
  tabs = [0, 1].map(_ => open_pool(first_moves(whole, 0)))
  for i in 0..4 { play(tabs[i % 2], whole.moves[i..i + 1]) }
  expect saved_record(tabs[0]) == first_moves(whole, 4)
  for tab in tabs { expect text_of(tab, "#tide") == "4 of 24" }
}

test "a first game is still there after a reload" {
  tab = open_page(none)
  click_site(tab, Hex(-1, 0))
  before = tab.screen()
  tab.reload()
  expect text_of(tab, "#tide") == "1 of 24" and tab.screen() == before
}

test "a game's moves are saved in the open with eight shapes, and hidden with nine" {
  set_time_limit(120s)
  moves = `"moves":[{"slot":0,"turns":1,"site":{"q":1,"r":1}}],`
    + `"waiting":[{"slot":0,"turns":0,"site":{"q":-1,"r":1}}]`
  nine = first_moves(nine_shapes.cradle_106, 2)
  (opened, rest) = each(
    (write_save(nine), `"moves":[],"waiting":[],"deal":"nine_shapes","hidden":{` + moves + "}}"),
    (
      saved_before_triplets(Record { ..nine, deal: :eight_shapes }),
      moves + `,"deal":"eight_shapes"}`,
    ),
  )
  tab = open_page(opened)
  tab.press("u")
  expect tab.stored(:local, "game") == `{"shore":"cradle","seed":20878,` + rest
}

test "a game in progress in any pool goes on to the same end" {
  set_time_limit(120s)
  (whole, figures) = each(
    (eight_shapes.cradle_79, "79 | 42 of the patches | 42 of the patches | 25 of the patches"),
    (eight_shapes.islands_40, "40 | 57 of the patches | 45 of the patches | 47 of the patches"),
    (eight_shapes.chase_39, "39 | 56 of the patches | 30 of the patches | 51 of the patches"),
  )
  tab = open_pool(first_moves(whole, 22))
  play(tab, whole.moves[22..])
  expect text_of(tab, "#score, .cover") == figures
}

test "a move in another tab shows here, and drops the stone that was being aimed" {
  set_time_limit(120s)
  tab = open_pool(eight_shapes.unplayed)
  other = open_pool(eight_shapes.unplayed)
  tap_site(tab, Hex(1, 1))
  expect tab.is_visible("Lay stone")
  click_site(other, Hex(-1, 0))
  expect text_of(tab, "#tide") == "1 of 24" and not tab.is_visible("Lay stone")
}

test "the game goes on when the browser has no room to save it" {
  tab = open_pool(eight_shapes.unplayed)
  tab.set_storage_full(true)
  play(tab, eight_shapes.winning(2).moves)
  expect text_of(tab, "#tide") == "2 of 24"
}
