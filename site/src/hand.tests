import test_tabs { css }
import ./player { click_site, hand, open_pool, patches, saved_record, text_of }
import ./rules/eight_shapes
import ./rules/hex { Hex }
import ./rules/samples { record_of }

with test_tabs

test "the stone in the hand is drawn as it's turned" {
  tab = open_pool(eight_shapes.unplayed)
  tab.click("Neck")
  picture = css(".stones [aria-pressed=true] canvas")

  // The patch at the top is a pale face, until a dark ridge turns into its place.
  expect tab.color_at(picture, 43.0, 16.0).r > 120
  tab.click("Turn")
  expect tab.color_at(picture, 43.0, 16.0).r < 120
}

test "each place in the hand keeps its own turn, and a new stone comes unturned" {
  set_time_limit(120s)
  tab = open_pool(record_of(:cradle, :nine_shapes, 20878, []))
  for key in ["shift+r", "3", "r", "r"] { tab.press(key) }
  click_site(tab, Hex(-1, 1))
  tab.press("1")
  click_site(tab, Hex(1, 1))
  tab.press("3")
  click_site(tab, Hex(1, -1))
  expect saved_record(tab)
    == record_of(:cradle, :nine_shapes, 20878, [(2, 2, -1, 1), (0, 5, 1, 1), (2, 0, 1, -1)])
  expect text_of(tab, "#score") == "5" and hand(tab) == "Twins | Knuckle | Cove"
  expect patches(tab) == "7 | 10 | 15"
}
