import test_tabs { BrowserTab, css }
import ./player { look_at_stone, open_pool, text_of }
import ./rules/hex { Hex }
import ./rules/samples { winning }

with test_tabs

fn choose(tab: BrowserTab, label: Str) { tab.click(css(".shores b", text: label)) }

test "choosing a pool starts it, after a warning that can be heeded" {
  tab = open_pool(record: winning(3))
  tab.click("New pool")
  expect tab.is_visible("This ends the game that you're playing.")
  tab.click("Cancel")
  expect text_of(tab, "#tide") == "3 of 24"
  tab.click("New pool")
  choose(tab, "Three Islands")
  expect text_of(tab, "#shore, .scoreboard dd") == "Three Islands | 0 | 0 | 0 of 24"
  expect look_at_stone(tab, Hex(0, 0)) == "~~~~~~~" and look_at_stone(tab, Hex(1, 0)) == "s#sssss"
}

test "today's stones come from the date, and others don't" {
  // The page's clock starts on 1 March 2027, which is day 20878.
  todays = `{"shore":"chase","seed":20878,"moves":[]}`
  tab = open_pool()
  tab.click("New pool")
  choose(tab, "The Chase")
  expect tab.stored(:local, "game") == todays
  tab.click("New pool")
  tab.click("Today's stones, in the same order for everyone")
  choose(tab, "The Chase")
  expect tab.stored(:local, "game") != todays
}
