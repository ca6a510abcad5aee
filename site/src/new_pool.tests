import test_tabs { BrowserTab, css, open_blank_tab, wait }
import ./player { click_site, look_at_stone, open_pool, saved_record, text_of }
import ./rules/hex { Hex }
import ./rules/samples { winning }

with test_tabs

fn choose(tab: BrowserTab, label: Str) { tab.click(css(".shores b", text: label)) }

test "choosing a pool starts it, after a warning that can be heeded" {
  tab = open_pool(record: winning(3))
  tab.click("New pool")
  expect tab.is_visible("This ends the game that you're playing.")
  tab.click("Cancel")
  expect text_of(tab, "#tide") == "3 of 24"
  tab.click("New pool")
  choose(tab, "Three Islands")
  expect text_of(tab, "#shore, .scoreboard dd") == "Three Islands | 0 | 0 | 0 of 24"
  expect look_at_stone(tab, Hex(0, 0)) == "~~~~~~~" and look_at_stone(tab, Hex(1, 0)) == "s#sssss"
}

test "by keyboard the warning comes first, so a second Enter doesn't end the game" {
  tab = open_pool(record: winning(3))
  tab.press_in("New pool", "enter")
  tab.press("enter")
  expect saved_record(tab) == winning(3) and tab.is_focused(css("dialog .warning"))
  for key in ["tab", "enter"] { tab.press(key) }
  expect text_of(tab, "#shore, #tide") == "The Cradle | 0 of 24"
}

test "today's stones come from the date, and others don't" {
  // The page's clock starts on 1 March 2027, which is day 20878.
  todays = `{"shore":"chase","seed":20878,"moves":[],"waiting":[]}`
  tab = open_pool()
  tab.click("New pool")
  choose(tab, "The Chase")
  expect tab.stored(:local, "game") == todays
  tab.click("New pool")
  tab.click("Today's stones, in the same order for everyone")
  choose(tab, "The Chase")
  expect tab.stored(:local, "game") != todays
}

test "a game has the stones of the player's own date when it began, however long a tab is open" {
  set_time_limit(120s)

  // In Honolulu it's still just after 23:00 on the day before.
  (zone, day) = each(("UTC", 20878), ("Pacific/Honolulu", 20877))
  tab = open_blank_tab()
  tab.set_time_zone(zone)
  tab.visit("/")
  click_site(tab, Hex(-1, 0))
  expect saved_deal(tab) == (Shore.cradle, day)
  tab.hide()
  wait(24h)
  tab.show()
  tab.reload()
  expect saved_deal(tab) == (Shore.cradle, day) and text_of(tab, "#tide") == "1 of 24"
  tab.hide()
  wait(24h)
  tab.show()
  tab.click("New pool")
  choose(tab, "The Chase")
  expect saved_deal(tab) == (Shore.chase, day + 2)
}

fn saved_deal(tab: BrowserTab) -> (Shore, Int) {
  record = saved_record(tab)
  (record.shore, record.seed)
}
