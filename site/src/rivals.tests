import test_tabs { css }
import ./player { open_pool, play, text_of }
import ./rules/eight_shapes

test "each rival is listed with its prey and its share of the pool" with test_tabs {
  tab = open_pool(eight_shapes.unplayed)
  expect text_of(tab, ".rivals li > :first-child")
    == "Sponge smothers coral | Coral smothers sea mat | Sea mat smothers sponge"
  play(tab, eight_shapes.losing(5).moves)
  expect text_of(tab, ".cover") == "11 of the patches | 9 of the patches | 4 of the patches"
  expect tab.attribute(css(".rivals li:last-child .bar span"), "style") == "width: 16%;"
}
