// What the page does and says when a save can't be read, or has a move that isn't allowed.
import test_tabs { BoundingBox, BrowserTab, css, role }
import ./art/layout { site_middle }
import ./player {
  Device, choose_pool, click_site, hand, open_page, open_pool, patches, pixel_of, play, text_of,
}
import ./rules/earlier_saves { saved_before_hiding }
import ./rules/eight_shapes
import ./rules/hex { Hex }
import ./rules/nine_shapes
import ./rules/samples { first_moves, taken_back_to }
import ./rules/save { write_save }

with test_tabs

const of_the_game = "Your saved game couldn't be read."
const of_the_bests = "Your best scores couldn't be read."
const of_both = "Your saved game and best scores couldn't be read."

const good_bests = `[["cradle",150]]`
const damaged_bests = `[["cradle",150],["islands",120],["chase","x"]]`

fn cut_short(text: Str) -> Text { text[..text.size - 20] }

// Going by the role checks that a screen reader is told.
fn messages(tab: BrowserTab) -> Text { tab.texts(role(:alert)).join("") }

test "a save that can't be read gives a new game, with nine shapes" {
  set_time_limit(120s)
  bad_slot = `{"shore":"cradle","seed":1,"moves":[{"slot":3,"turns":0,"site":{"q":-1,"r":0}}]}`
  bad_deal = `{"shore":"cradle","seed":1,"deal":"ten_shapes"}`
  tab = open_page(each("nonsense", bad_slot, bad_deal))
  expect hand(tab) == "Triplets | Knuckle | Slab"
  click_site(tab, Hex(-1, 0))
  expect text_of(tab, "#tide") == "1 of 24"
}

test "play goes on from the last good move of a damaged save" {
  var damaged = eight_shapes.winning(3)
  damaged.moves[1].site = Hex(9, 9)
  tab = open_pool(damaged)
  click_site(tab, Hex(-1, 0))
  expect text_of(tab, "#tide") == "2 of 24"
}

test "a move that isn't allowed, or a choice of marks that can't be read, brings no message" {
  set_time_limit(120s)
  var damaged = first_moves(nine_shapes.cradle_106, 10)
  damaged.moves[5].site = Hex(0, 0)
  tab = open_pool(damaged)
  tab.store(:local, "marks", "x")
  tab.reload()
  expect text_of(tab, "#score, #tide") == "15 | 5 of 24" and patches(tab) == "12 | 15 | 12"
  expect hand(tab) == "Ledge | Knuckle | Slab" and tab.is_disabled("Redo")
  expect tab.is_checked("Marks") and messages(tab) == ""
}

test "a game that's cut short is told of in sight, until a stone is laid" {
  set_time_limit(120s)
  (width, height) = each((1366, 768), (640, 360), (360, 640))
  game = cut_short(write_save(first_moves(nine_shapes.cradle_106, 12)))
  tab = open_page(game, bests: good_bests, device: Device { size: (width, height) })
  expect text_of(tab, "#shore, #tide") == "The Cradle · best 150 | 0 of 24"
  expect messages(tab) == of_the_game
  BoundingBox { x, y, width: across, height: down } = tab.bounding_box(role(:alert))
  expect 0.0 <= x <= F64(width) - across and 0.0 <= y <= F64(height) - down
  click_site(tab, Hex(-1, 0))
  expect text_of(tab, "#tide") == "1 of 24" and messages(tab) == ""
  tab.reload()
  expect text_of(tab, "#tide") == "1 of 24" and messages(tab) == ""
}

test "one damaged best score is told of, and the game isn't blamed" {
  tab = open_pool(first_moves(nine_shapes.cradle_106, 23), bests: damaged_bests)
  expect text_of(tab, "#score, #tide") == "100 | 23 of 24" and messages(tab) == of_the_bests
}

test "each visit tells of damaged best scores, until a win replaces them" {
  set_time_limit(120s)
  whole = nine_shapes.cradle_106
  tab = open_pool(first_moves(whole, 22), bests: damaged_bests)
  expect messages(tab) == of_the_bests
  play(tab, whole.moves[22..23])
  expect messages(tab) == ""
  tab.reload()
  expect messages(tab) == of_the_bests
  play(tab, whole.moves[23..])
  tab.reload()
  expect messages(tab) == "" and tab.stored(:local, "best") == `[["cradle",106]]`
}

table message_for(is_game_damaged: Bool, are_bests_damaged: Bool) -> Str {
  false | false => ""
  true  | false => of_the_game
  false | true  => of_the_bests
  true  | true  => of_both
}

test "whatever is saved, the page names just what it couldn't read" {
  set_time_limit(240s)
  nine = write_save(first_moves(nine_shapes.cradle_106, 2))
  sound_games: List<Text?> = [
    none,
    nine,
    saved_before_hiding(first_moves(nine_shapes.cradle_106, 2)),
    write_save(eight_shapes.losing(2)),
  ]
  damaged_games: List<Text?> = ["", "null", cut_short(nine), nine.replace(`"slot":0`, `"slot":3`)]
  sound_bests: List<Text?> = [none, "[]", good_bests]
  unsound_bests: List<Text?> = [damaged_bests, cut_short(damaged_bests), `[["lagoon",9]]`]
  (is_game_damaged, are_bests_damaged) = (each(false, true), each(false, true))
  games = if is_game_damaged { damaged_games } else { sound_games }
  bests = if are_bests_damaged { unsound_bests } else { sound_bests }
  i = each(0..games.size)
  tab = open_page(games[i], bests: bests[i % bests.size])
  expect messages(tab) == message_for(is_game_damaged, are_bests_damaged)
}

test "the message stays until a stone is laid or a pool is chosen, even with no room to save" {
  set_time_limit(120s)
  tab = open_page("nonsense", bests: damaged_bests)
  for key in ["2", "r", "f", "m", "u", "shift+u", "left"] { tab.press(key) }
  for button in ["New pool", "Cancel"] { tab.click(button) }
  expect messages(tab) == of_both
  tab.set_storage_full(each(false, true))
  if each(true, false) { tab.click("Lay stone") } else { choose_pool(tab, :chase) }
  expect not tab.has_text(css("body"), "couldn't be read")
}

test "a stone that Redo lays ends the message too, and Undo doesn't bring it back" {
  tab = open_pool(taken_back_to(nine_shapes.cradle_106, 2), bests: damaged_bests)
  tab.click("Undo")
  expect messages(tab) == of_the_bests
  for button in ["Redo", "Undo"] {
    tab.click(button)
    expect messages(tab) == ""
  }
}

test "the message hides neither the alarm nor the middle of any site, and shows at an ending too" {
  set_time_limit(120s)
  device = Device { size: each((1366, 768), (640, 360), (360, 640)) }
  tab = open_pool(eight_shapes.losing(7), bests: damaged_bests, device: device)
  expect messages(tab) == of_the_bests
  (message, alarm) = (tab.bounding_box(role(:alert)), tab.bounding_box(css(".alarm")))
  top_row = tab.bounding_box(css("#pool")).y + pixel_of(tab, site_middle(Hex(0, -3))).y
  expect message.y + message.height <= alarm.y and alarm.y + alarm.height < top_row
  ended = open_pool(eight_shapes.losing(10), bests: damaged_bests, device: device)
  expect messages(ended) == of_the_bests
}
