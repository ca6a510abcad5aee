// Showing a tide of the forecast in the pool.
import test_tabs { BrowserTab, css, wait }
import ./art/layout { corner_point, patch_middle, patch_outline, site_outline }
import ./art/point { Point }
import ./onlooker {
  colors_at, corners_around, corners_of, expect_patches_drawn, look_at, look_at_ring,
  look_beside_shrimp, shrimp_seen,
}
import ./player {
  aim_at, choose_pool, click_site, hand, is_aiming, open_pool, patches, saved_record, tap_site,
  text_of,
}
import ./rules/basin { laid_sites, sites }
import ./rules/eight_shapes
import ./rules/forecast { Forecast }
import ./rules/game { Move }
import ./rules/hex { Hex }
import ./rules/history { Record }
import ./rules/nine_shapes
import ./rules/pool { Pool }
import ./rules/samples { first_moves, taken_back_to }
import ./rules/save { write_save }
import ./rules/shrimp { Corner, shrimp_in }
import ./rules/stone { places_under }

with test_tabs

fn press_tide(tab: BrowserTab, tide: Int) {
  tab.click(css(".outlook button small", text: "Tide {tide}"))
}

fn press_times(tab: BrowserTab, key: Str, times: Int) {
  for _ in 0..times { tab.press(key) }
}

// The tide that the pool says it's showing, or none for now. Just that tide's button is pressed.
fn shown_tide(tab: BrowserTab) -> Int? {
  label = text_of(tab, ".stage [role=status]")
  pressed = text_of(tab, ".outlook [aria-pressed=true] small")
  if label == "Showing now" and pressed == "" { return none }
  expect label == "Looking ahead to {pressed.lower_ascii()}"
  pressed.replace("Tide ", "").to_int() else panic("no tide is pressed")
}

// How many shrimp are drawn, and how many patches are outlined, in the whole basin.
fn shrimp_and_outlines(tab: BrowserTab) -> (Int, Int) {
  wait(1s)
  places = sites.flat_map(site => places_under(site)[..])
  (shrimp_seen(tab, corners_around(places)).size, places.count(place => is_outlined(tab, place)))
}

// Shrimp may hide some of its sides.
fn is_outlined(tab: BrowserTab, place: Hex) -> Bool {
  sides = middles_of_sides(patch_outline(place)).map(it => it.toward(patch_middle(place), 0.08))
  colors_at(tab, sides).count(it => it.r > 245 and it.g > 245 and it.b > 245) >= 3
}

fn middles_of_sides(outline: [Point]) -> List<Point> {
  List.filled_by(6, i => outline[i].toward(outline[(i + 1) % 6], 0.5))
}

// The ring of each crevice that's besieged in this pool.
fn rings(tab: BrowserTab, pool: Pool) -> List<Text> {
  crevices = pool.patches.keys()
    .filter(it => pool.patches[it].ground == :crevice and pool.patches[it].siege > 0)
  crevices.map(place => look_at_ring(tab, place))
}

test "a tide that's foreseen with a stone aimed is the same once the stone is laid" {
  set_time_limit(240s)
  foreseen = Forecast(eight_shapes.winning(2).replay(), none).pools[4]
  tab = open_pool(eight_shapes.winning(1))
  tab.set_reduced_motion(true)
  tap_site(tab, Hex(-1, 1))
  expect tab.texts(css(".outlook b")).map(it => it.cut(' ').0).join(" ") == "1 3 1 4 2 8 3 1"
  press_tide(tab, 7)
  expect shown_tide(tab) == 7 and patches(tab) == "9 | 11 | 9"
  expect shrimp_and_outlines(tab) == (8, 1)
  nook = places_under(Hex(-1, 1)).map(it => look_beside_shrimp(tab, it, shrimp_in(foreseen)))
  expect nook.sorted().join("") == "ccmmmmm"
  expect text_of(tab, ".scoreboard dd") == "1 | 1 | 1 of 24"
  expect hand(tab) == "Nook | Neck | Slab"
  expect_patches_drawn(tab, foreseen, laid_sites(foreseen))
  expect shrimp_seen(tab, corners_of(foreseen)) == shrimp_in(foreseen)
  foreseen_rings = rings(tab, foreseen)

  tab.click("Lay stone")
  expect shown_tide(tab) is none and patches(tab) == "9 | 7 | 8"
  expect text_of(tab, "#score, #tide") == "2 | 2 of 24"
    and saved_record(tab) == eight_shapes.winning(2)
  wait(1s)
  expect rings(tab, foreseen) != foreseen_rings
  press_tide(tab, 7)
  expect patches(tab) == "9 | 11 | 9" and shrimp_and_outlines(tab) == (8, 0)
  expect_patches_drawn(tab, foreseen, laid_sites(foreseen))
  expect shrimp_seen(tab, corners_of(foreseen)) == shrimp_in(foreseen)
  expect rings(tab, foreseen) == foreseen_rings
}

test "the Triplets are foreseen and laid, and come back through Undo, a reload and Redo" {
  set_time_limit(240s)
  site = Hex(1, 1)
  laid = Record { ..nine_shapes.cradle_106, moves: [Move { slot: 0, turns: 0, site }] }
  tab = open_pool(first_moves(nine_shapes.cradle_106, 0))
  tab.set_reduced_motion(true)
  tap_site(tab, site)
  expect tab.texts(css(".outlook b")).map(it => it.cut(' ').0).join(" ") == "1 1 3 1 5 4 7 4"
  press_tide(tab, 8)
  expect patches(tab) == "11 | 11 | 2" and shrimp_and_outlines(tab) == (4, 2)
  shrimp = shrimp_in(Forecast(laid.replay(), none).pools[6])
  crevices = [1, 3, 5].map(i => look_beside_shrimp(tab, places_under(site)[i], shrimp))
  expect crevices.sorted().join("") == "ccs"

  tab.click("Lay stone")
  expect_triplets_laid(tab, laid)
  tab.click("Undo")
  tab.reload()
  expect text_of(tab, "#tide, .stones button") == "0 of 24 | Triplets | Knuckle | Slab"
  tab.click("Redo")
  expect_triplets_laid(tab, laid)
}

fn expect_triplets_laid(tab: BrowserTab, laid: Record) {
  expect text_of(tab, "#score, #tide") == "1 | 1 of 24" and patches(tab) == "6 | 7 | 7"
  expect hand(tab) == "Wall | Knuckle | Slab" and saved_record(tab) == laid
  wait(1s)
  pool = laid.replay().pool
  expect_patches_drawn(tab, pool, laid_sites(pool))
}

test "F and Shift+F step through the forecast, and leave the waiting moves for Redo" {
  set_time_limit(240s)
  record = taken_back_to(eight_shapes.winning(24), 12)
  tab = open_pool(record)
  press_times(tab, "f", 9)
  expect shown_tide(tab) == 20 and patches(tab) == "24 | 24 | 39"
  expect shrimp_and_outlines(tab) == (2, 0)
  tab.press("r")
  aim_at(tab, Hex(-1, 0))
  expect shown_tide(tab) == 20 and patches(tab) == "24 | 34 | 34"
  expect shrimp_and_outlines(tab).1 == 5
  press_times(tab, "shift+f", 4)
  expect shown_tide(tab) == 16 and patches(tab) == "29 | 31 | 32"
  expect shrimp_and_outlines(tab) == (3, 2)
  expect tab.stored(:local, "game") == write_save(record)
  tab.click("Redo")
  expect shown_tide(tab) is none and patches(tab) == "23 | 37 | 29"
  expect text_of(tab, "#score, #tide") == "42 | 13 of 24"
}

test "a short forecast shows its last tide, beside the alarm, until it's long again" {
  set_time_limit(240s)
  tab = open_pool(eight_shapes.losing(8))
  press_times(tab, "r", 2)
  aim_at(tab, Hex(0, 2))
  press_times(tab, "f", 8)
  expect shown_tide(tab) == 16 and patches(tab) == "49 | 4 | 3"
  expect shrimp_and_outlines(tab) == (1, 3)
  aim_at(tab, Hex(1, 1))
  expect shown_tide(tab) == 10 and patches(tab).ends_with("| 0")
  expect shrimp_and_outlines(tab).0 == 0
  expect text_of(tab, ".alarm") == "Sea mat would die out in 2 tides!"
  expect not tab.bounding_box(css(".alarm")).overlaps(tab.bounding_box(css("#shown-tide")))
  aim_at(tab, Hex(0, 2))
  expect shown_tide(tab) == 16
  tab.press("escape")
  expect shown_tide(tab) is none and patches(tab) == "25 | 14 | 3"
  expect not is_aiming(tab)
}

test "in a short forecast, the keys and buttons go by the tide that's shown" {
  set_time_limit(120s)
  (key, afterwards) = each(("f", some(16)), ("shift+f", some(9)), ("", none))
  tab = open_pool(eight_shapes.losing(8))
  press_times(tab, "r", 2)
  tap_site(tab, Hex(0, 2))
  press_tide(tab, 16)
  tap_site(tab, Hex(1, 1))
  if key == "" { press_tide(tab, 10) } else { tab.press(key) }
  tap_site(tab, Hex(0, 2))
  expect shown_tide(tab) == afterwards
}

test "looking at tide 24 doesn't end the game, and a reload returns to now" {
  set_time_limit(180s)
  tab = open_pool(eight_shapes.winning(22))
  expect text_of(tab, ".outlook b") == "7 | 8"
  press_tide(tab, 24)
  expect patches(tab) == "41 | 49 | 53" and shrimp_and_outlines(tab) == (8, 0)
  expect text_of(tab, "#shore, #score") == "The Cradle | 65"
  expect tab.count(css(".ending, .stars")) == 0
  expect tab.stored_keys(:local) == ["game"] and saved_record(tab) == eight_shapes.winning(22)
  tab.reload()
  expect shown_tide(tab) is none
}

test "F does nothing once the game is over" {
  tab = open_pool(each(eight_shapes.winning(24), eight_shapes.losing(10)))
  before = tab.screen()
  for key in ["f", "shift+f", "f"] { tab.press(key) }
  expect tab.screen() == before and tab.is_focused(css(".ending h2"))
  tab.press("u")
  expect shown_tide(tab) is none
}

test "Shift+F stops at now, and so does pressing the tide that's shown" {
  tab = open_pool(eight_shapes.unplayed)
  for key in ["f", "shift+f", "shift+f"] { tab.press(key) }
  expect shown_tide(tab) is none
  tab.press("f")
  expect shown_tide(tab) == 1
  press_tide(tab, 1)
  expect shown_tide(tab) is none
}

test "the view stays ahead through whatever doesn't change the game" {
  set_time_limit(120s)
  tab = open_pool(eight_shapes.unplayed)
  press_tide(tab, 5)
  for key in ["2", "r", "left", "h", "u", "shift+u"] { tab.press(key) }
  for button in ["Slab", "Turn", "Hint", "New pool", "Cancel"] { tab.click(button) }
  click_site(tab, Hex(0, 0))
  expect shown_tide(tab) == 5
}

test "every change to the game returns to now" {
  set_time_limit(180s)
  tab = open_pool(eight_shapes.winning(3))
  for keys in [["h", "enter"], ["2", "u"], ["2", "shift+u"]] {
    tab.press("f")
    for key in keys { tab.press(key) }
    expect shown_tide(tab) is none
  }

  tab.press("f")
  tab.store(:local, "game", write_save(eight_shapes.winning(5)))
  expect shown_tide(tab) is none

  // This Undo finds that another tab has already taken every move back.
  tab.press("f")
  tab.store(:local, "game", write_save(taken_back_to(eight_shapes.winning(5), 0)), is_heard: false)
  tab.press("u")
  expect shown_tide(tab) is none and text_of(tab, "#tide") == "0 of 24"
  tab.press("f")
  choose_pool(tab, :chase)
  expect shown_tide(tab) is none
}

test "looking ahead hides the arrows and the blue rings, and keeps the stone's outline" {
  set_time_limit(120s)
  tab = open_pool(eight_shapes.winning(2))
  tab.set_reduced_motion(true)
  advances =
    Forecast(eight_shapes.winning(2).replay(), eight_shapes.winning(3).moves[2]).next_advances
  spots = advances.map(it => patch_middle(it.sources[0]).toward(patch_middle(it.place), 0.7))
    + [corner_point(Corner { place: Hex(-1, 2), is_right: true }) + Point(0.0, 12.0)]
  aim_at(tab, Hex(1, 1))
  press_times(tab, "f", 2)
  wait(1s)
  foreseen = colors_at(tab, spots)
  edges = middles_of_sides(site_outline(Hex(1, 1), 0.0))
  expect colors_at(tab, edges).count(it => (it.r, it.g, it.b) == (0xc9, 0xf5, 0xff)) >= 4
  for key in ["enter", "f"] { tab.press(key) }
  wait(1s)
  expect colors_at(tab, spots) == foreseen
}

test "a stone that's laid while looking ahead grows from the pool as it was, and only once" {
  set_time_limit(120s)
  tab = open_pool(eight_shapes.unplayed)
  tab.set_frame_rate(10)
  for key in ["left", "f"] { tab.press(key) }
  wait(200ms)
  expect look_at(tab, Hex(-2, 0)) == "s"
  tab.press("enter")
  wait(100ms)
  expect look_at(tab, Hex(-2, 0)) == "#"
  tab.press("f")
  wait(2s)
  tab.press("escape")
  wait(100ms)
  expect look_at(tab, Hex(-2, 0)) == "s"
}
