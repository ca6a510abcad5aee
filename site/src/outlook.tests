import test_tabs { css, wait }
import ./art/layout { corner_point, patch_middle }
import ./art/point { Point }
import ./onlooker { color_at, look_at_point }
import ./player { aim_at, click_site, open_pool, play, text_of }
import ./rules/eight_shapes
import ./rules/hex { Hex }
import ./rules/nine_shapes
import ./rules/samples { first_moves }
import ./rules/shrimp { Corner }

with test_tabs

test "the outlook warns of a crust that's about to die out" {
  tab = open_pool(eight_shapes.unplayed)
  play(tab, eight_shapes.losing(7).moves)
  expect text_of(tab, ".outlook p") == "Sea mat would die out in 3 tides!"
  expect text_of(tab, ".notices p") == "Sea mat would die out in 3 tides!"
  expect text_of(tab, ".outlook li small") == "Tide 8 | Tide 9 | Tide 10"
}

test "the panel tells of a death in five tides, and the alarm waits until it's four" {
  tab = open_pool(eight_shapes.losing(5))
  expect text_of(tab, ".outlook b") == "1 | 3 | 3 | 0 | 0"
  expect text_of(tab, ".outlook p") == "Sea mat would die out in 5 tides!"
  expect tab.count(css(".alarm, .outlook p.loss")) == 0
  play(tab, eight_shapes.losing(6).moves[5..])
  expect tab.texts(css(".alarm, .outlook p.loss")) == ["Sea mat would die out in 4 tides!"; 2]
}

test "the Triplets, turned once, would cost sea mat its life in 7 tides, with no alarm" {
  tab = open_pool(first_moves(nine_shapes.cradle_106, 0))
  tab.click("Turn")
  aim_at(tab, Hex(1, 1))
  expect text_of(tab, ".outlook b") == "1 | 1 | 3 | 3 +2 | 5 +2 | 1 | 0 −3"
  expect text_of(tab, ".outlook p") == "Sea mat would die out in 7 tides!"
  expect tab.count(css(".alarm, .outlook p.loss")) == 0
}

test "aiming shows an arrow where sponge would grow onto the new stone" {
  tab = open_pool(eight_shapes.unplayed)
  aim_at(tab, Hex(-1, 0))
  wait(1s)
  expect look_at_point(tab, patch_middle(Hex(-1, 0)).toward(patch_middle(Hex(-2, 0)), 0.62)) == "s"
}

test "the outlook compares the aimed stone with the pool as it stands, and comes true" {
  tab = open_pool(eight_shapes.unplayed)
  play(tab, eight_shapes.winning(6).moves)
  expect text_of(tab, ".outlook h2") == "Shrimp ahead as the pool stands"
  expect text_of(tab, ".outlook b") == "10 | 6 | 1 | 1 | 1 | 1 | 1 | 0"
  aim_at(tab, Hex(2, 0))
  expect text_of(tab, ".outlook h2") == "Shrimp ahead with this stone"
  expect text_of(tab, ".outlook b") == "11 +1 | 6 | 1 | 1 | 1 | 1 | 1 | 0"
  expect text_of(tab, ".outlook p") == "All three would live to tide 14."
  play(tab, eight_shapes.winning(7).moves[6..])
  expect text_of(tab, ".scoreboard dd") == "26 | 11 | 7 of 24"
}

test "aiming puts a blue ring where a new shrimp would settle" {
  tab = open_pool(eight_shapes.winning(2))
  corner = corner_point(Corner { place: Hex(-1, 2), is_right: true })
  wait(1s)
  expect color_at(tab, corner + Point(0.0, 12.0)).b < 170
  aim_at(tab, Hex(1, 1))
  wait(1s)
  expect color_at(tab, corner + Point(0.0, 12.0)).b >= 170
}

test "the outlook shows a stone that would cost shrimp" {
  tab = open_pool(eight_shapes.unplayed)
  laid = [Hex(2, -1), Hex(1, -1), Hex(2, -2), Hex(3, -2), Hex(2, -3), Hex(1, 1)]
  for site in laid { click_site(tab, site) }
  aim_at(tab, Hex(1, -2))
  expect text_of(tab, ".outlook b") == "6 | 6 | 4 +1 | 1 −1 | 0 −3 | 0 | 0 | 0"
}
