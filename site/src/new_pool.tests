import test_tabs { BrowserTab, css, open_blank_tab, wait }
import ./onlooker { look_at_stone }
import ./player { choose_pool, click_site, open_pool, saved_record, text_of }
import ./rules/eight_shapes
import ./rules/hex { Hex }

with test_tabs

test "choosing a pool starts it, after a warning that can be heeded" {
  tab = open_pool(eight_shapes.winning(3))
  tab.click("New pool")
  expect tab.is_visible("This ends the game that you're playing.")
  tab.click("Cancel")
  expect text_of(tab, "#tide") == "3 of 24"
  choose_pool(tab, :islands)
  expect text_of(tab, "#shore, .scoreboard dd") == "Three Islands | 0 | 0 | 0 of 24"
  expect look_at_stone(tab, Hex(0, 0)) == "~~~~~~~" and look_at_stone(tab, Hex(1, 0)) == "s#sssss"
}

test "by keyboard the warning comes first, so a second Enter doesn't end the game" {
  tab = open_pool(eight_shapes.winning(3))
  tab.press_in("New pool", "enter")
  tab.press("enter")
  expect saved_record(tab) == eight_shapes.winning(3) and tab.is_focused(css("dialog .warning"))
  for key in ["tab", "enter"] { tab.press(key) }
  expect text_of(tab, "#shore, #tide") == "The Cradle | 0 of 24"
}

fn new_pool_warns(tab: BrowserTab) -> Bool {
  tab.click("New pool")
  warns = tab.is_visible("This ends the game that you're playing.")
  tab.click("Cancel")
  warns
}

test "a lost game gets the warning, and still does while Try again has left its moves waiting" {
  set_time_limit(120s)
  tab = open_pool(eight_shapes.losing(10))
  expect new_pool_warns(tab)
  tab.click("Try again")
  expect text_of(tab, "#score, #tide, .stones button") == "0 | 0 of 24 | Cove | Neck | Slab"
  expect new_pool_warns(tab)
  for _ in 0..10 { tab.click("Redo") }
  expect text_of(tab, "#shore, #score, .ending h2") == "The Cradle | 16 | Sea mat died out"
}

test "a win gets no warning until it's undone, and a new pool has no moves waiting" {
  set_time_limit(120s)
  tab = open_pool(eight_shapes.winning(24))
  expect not new_pool_warns(tab)
  tab.click("Undo")
  expect text_of(tab, "#score, #tide") == "72 | 23 of 24" and new_pool_warns(tab)
  choose_pool(tab, :chase)
  expect tab.is_disabled("Redo") and not new_pool_warns(tab)
  expect saved_record(tab).waiting.is_empty()
}

test "today's stones come from the date, and others don't" {
  // The page's clock starts on 1 March 2027, which is day 20878.
  todays = `{"shore":"chase","seed":20878,"moves":[],"waiting":[],"deal":"nine_shapes",`
    + `"hidden":{"moves":[],"waiting":[]}}`
  tab = open_pool(eight_shapes.unplayed)
  choose_pool(tab, :chase)
  expect tab.stored(:local, "game") == todays
  choose_pool(tab, :chase, uses_todays_stones: false)
  expect tab.stored(:local, "game") != todays
}

test "a game has the stones of the player's own date when it began, however long a tab is open" {
  set_time_limit(120s)

  // In Honolulu it's still just after 23:00 on the day before.
  (zone, day) = each(("UTC", 20878), ("Pacific/Honolulu", 20877))
  tab = open_blank_tab()
  tab.set_time_zone(zone)
  tab.visit("/")
  click_site(tab, Hex(-1, 0))
  expect saved_deal(tab) == (Shore.cradle, day)
  tab.hide()
  wait(24h)
  tab.show()
  tab.reload()
  expect saved_deal(tab) == (Shore.cradle, day) and text_of(tab, "#tide") == "1 of 24"
  tab.hide()
  wait(24h)
  tab.show()
  choose_pool(tab, :chase)
  expect saved_deal(tab) == (Shore.chase, day + 2)
}

fn saved_deal(tab: BrowserTab) -> (Shore, Int) {
  record = saved_record(tab)
  (record.shore, record.seed)
}
