// Which stones the page deals.
import json
import test_tabs { BrowserTab }
import ./player { open_with_saved, play, text_of }
import ./rules/samples { islands_40, losing }

with test_tabs

fn hand(tab: BrowserTab) -> Text { text_of(tab, ".stones button") }

test "a game that was saved with eight shapes keeps them, even with today's seed and no moves" {
  set_time_limit(120s)
  tab = open_with_saved(`{"shore":"islands","seed":20878,"moves":[],"waiting":[]}`)
  expect hand(tab) == "Ledge | Cove | Slab"
  play(tab, islands_40.moves[..3])
  tab.reload()
  expect hand(tab) == "Nook | Twins | Wall"
}

test "a game that was saved with eight shapes keeps them through Try again, Redo and Undo" {
  set_time_limit(120s)
  tab = open_with_saved(`{"shore":"cradle","seed":1,"moves":` + json.encode(losing(10).moves) + "}")
  tab.click("Try again")
  tab.reload()
  expect hand(tab) == "Cove | Neck | Slab"
  for button in ["Redo", "Redo", "Redo", "Undo"] { tab.click(button) }
  tab.reload()
  expect hand(tab) == "Cove | Nook | Knuckle"
}
