import test_tabs { css, wait }
import ./onlooker { look_at, look_at_ring, look_at_stone }
import ./player { aim_at, click_site, open_pool, tap_site, text_of }
import ./rules/eight_shapes
import ./rules/hex { Hex }

with test_tabs

const west = Hex(-1, 0)

test "the first screen has three crusts, a shrimp and three stones to lay" {
  tab = open_pool(eight_shapes.unplayed)
  expect text_of(tab, ".scoreboard dd") == "0 | 1 | 0 of 24"
  expect text_of(tab, ".stones button") == "Cove | Neck | Slab"
  expect look_at_stone(tab, Hex(0, 0)) == "sssss#s"
  expect look_at_stone(tab, Hex(1, 0)) == "c#ccc#c"
  expect look_at_stone(tab, Hex(0, 1)) == "mmm#mmm"
  expect look_at_stone(tab, west) == "~~~~~~~"
}

test "each stone brings one tide, and each shrimp scores at it" {
  tab = open_pool(eight_shapes.unplayed)
  click_site(tab, west)
  expect text_of(tab, ".scoreboard dd") == "1 | 1 | 1 of 24"
  expect look_at_stone(tab, west) == ".#s#..."
  expect look_at_stone(tab, Hex(0, 0)) == "ssmss#s"
  tab.click("Slab")
  click_site(tab, Hex(1, 1))
  expect text_of(tab, ".scoreboard dd") == "2 | 1 | 2 of 24"
  expect text_of(tab, ".stones button") == "Nook | Neck | Knuckle"
  expect look_at_stone(tab, Hex(1, 1)) == "....mcc"
}

test "a stone is previewed and laid the way that it was turned" {
  tab = open_pool(eight_shapes.unplayed)
  tab.click("Neck")
  tab.click("Neck")
  tab.click("Turn")
  aim_at(tab, west)
  expect look_at_stone(tab, west) == ".#.##.#"
  click_site(tab, west)
  expect look_at_stone(tab, west) == ".#s##.#"
}

test "a right click turns the stone and doesn't lay it" {
  tab = open_pool(eight_shapes.unplayed)
  aim_at(tab, west)
  tab.right_click(css("#pool"))
  expect look_at_stone(tab, west) == "..###.."
  expect text_of(tab, "#tide") == "0 of 24"
}

test "a click on a stone, on far water or on the shore lays nothing" {
  tab = open_pool(eight_shapes.unplayed)
  for site in [Hex(0, 0), Hex(-3, 0), Hex(-4, 2)] { click_site(tab, site) }
  expect text_of(tab, "#tide") == "0 of 24"
}

test "a double click lays one stone" {
  tab = open_pool(eight_shapes.unplayed)
  aim_at(tab, west)
  tab.double_click(css("#pool"))
  expect text_of(tab, "#tide") == "1 of 24"
}

test "a press that's dragged off the pool lays nothing, and leaves no preview" {
  tab = open_pool(eight_shapes.unplayed)
  aim_at(tab, west)
  tab.pointer_down()
  tab.point_at(css("h1"), 5.0, 5.0)
  tab.pointer_up()
  expect text_of(tab, "#tide") == "0 of 24" and look_at_stone(tab, west) == "~~~~~~~"
}

test "on a phone, one tap aims, and a second tap or the button lays the stone" {
  tab = open_pool(eight_shapes.unplayed)
  tab.resize(360, 760)
  expect not tab.overflows_horizontally(css("html"))
  tap_site(tab, Hex(1, 1))
  tap_site(tab, west)
  expect text_of(tab, "#tide") == "0 of 24"
  tap_site(tab, west)
  expect look_at_stone(tab, west) == ".#s#..." and not tab.is_visible("Lay stone")
  tap_site(tab, Hex(1, 1))
  tab.tap("Slab")
  tab.tap("Lay stone")
  expect text_of(tab, "#tide") == "2 of 24"
}

test "a tide takes a moment to grow, unless the player has asked for less motion" {
  is_calm = each(false, true)
  tab = open_pool(eight_shapes.unplayed)
  tab.set_reduced_motion(is_calm)
  tab.set_frame_rate(10)
  wait(1s)
  click_site(tab, west)
  wait(100ms)
  expect look_at(tab, Hex(-2, 0)) == (if is_calm { "s" } else { "#" })
  wait(1s)
  expect look_at(tab, Hex(-2, 0)) == "s"
}

test "a crevice that has been besieged for three tides has two pieces left in its ring" {
  tab = open_pool(eight_shapes.winning(5))
  wait(1s)
  expect look_at_ring(tab, Hex(3, -1)) == "###cc"
}

test "the stone in the hand is drawn as it's turned" {
  tab = open_pool(eight_shapes.unplayed)
  tab.click("Neck")
  picture = css(".stones [aria-pressed=true] canvas")

  // The patch at the top is a pale face, until a dark ridge turns into its place.
  expect tab.color_at(picture, 43.0, 16.0).r > 120
  tab.click("Turn")
  expect tab.color_at(picture, 43.0, 16.0).r < 120
}

test "random use doesn't break the page" {
  set_time_limit(120s)
  open_pool(eight_shapes.winning(each(0, 23, 24))).run_random_steps(40)
}
