import test_tabs { css }
import ./player { open_pool, play, text_of }
import ./rules/eight_shapes

with test_tabs

test "a tip gives the goal, and the tips end after three stones" {
  tab = open_pool(eight_shapes.unplayed)
  expect text_of(tab, ".notices p").starts_with("Keep all three crusts alive for 24 tides.")
  play(tab, eight_shapes.winning(3).moves)
  expect tab.count(css(".notices p")) == 0
}
