import test_tabs { wait }
import ./onlooker { look_at }
import ./player { open_pool, saved_record, text_of }
import ./rules/eight_shapes
import ./rules/hex { Hex }

with test_tabs

test "a finished game plays again from its start, and stops at its end" {
  tab = open_pool(eight_shapes.losing(10))
  tab.click("Watch it grow")
  expect text_of(tab, ".scoreboard dd") == "0 | 1 | 0 of 24"
  wait(3s)
  expect text_of(tab, ".scoreboard dd") == "5 | 3 | 3 of 24" and look_at(tab, Hex(-4, -2)) == "~"
  wait(7s)
  expect text_of(tab, ".scoreboard dd") == "16 | 0 | 10 of 24" and look_at(tab, Hex(-4, -2)) != "~"
  expect tab.is_visible("Watch it grow")
}

test "whatever interrupts it leaves the real game showing" {
  (button, tides) = each(("Stop watching", 10), ("Undo", 9), ("Try again", 0))
  tab = open_pool(eight_shapes.losing(10))
  tab.click("Watch it grow")
  wait(1s)
  tab.click(button)
  wait(1s)
  expect text_of(tab, "#tide") == "{tides} of 24"
}

test "it shows the pool and the deal that were played, and leaves the save alone" {
  set_time_limit(120s)
  tab = open_pool(eight_shapes.islands_40)
  tab.click("Watch it grow")
  wait(13s)
  expect text_of(tab, ".scoreboard dd") == "10 | 5 | 14 of 24"
    and saved_record(tab) == eight_shapes.islands_40
}
