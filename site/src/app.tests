import test_tabs { wait }
import ./onlooker { look_at, look_at_ring, look_at_stone }
import ./player { aim_at, click_site, hand, open_page, open_pool, saved_record, text_of }
import ./rules/eight_shapes
import ./rules/hex { Hex }

with test_tabs

const west = Hex(-1, 0)

test "the first screen has three crusts, a shrimp and three stones to lay" {
  tab = open_pool(eight_shapes.unplayed)
  expect text_of(tab, ".scoreboard dd") == "0 | 1 | 0 of 24"
  expect hand(tab) == "Cove | Neck | Slab"
  expect look_at_stone(tab, Hex(0, 0)) == "sssss#s"
  expect look_at_stone(tab, Hex(1, 0)) == "c#ccc#c"
  expect look_at_stone(tab, Hex(0, 1)) == "mmm#mmm"
  expect look_at_stone(tab, west) == "~~~~~~~"
}

test "README.md's first move goes as it says" {
  tab = open_page(none)
  tab.press("left")
  expect text_of(tab, "#shore, .outlook h2") == "The Cradle | Shrimp ahead with this stone"
  tab.press("enter")
  expect text_of(tab, ".scoreboard dd") == "1 | 1 | 1 of 24"
  expect saved_record(tab).moves[0].site == west
  tab.press("u")
  expect text_of(tab, "#score, #tide") == "0 | 0 of 24"
}

test "each stone brings one tide, and each shrimp scores at it" {
  tab = open_pool(eight_shapes.unplayed)
  click_site(tab, west)
  expect text_of(tab, ".scoreboard dd") == "1 | 1 | 1 of 24"
  expect look_at_stone(tab, west) == ".#s#..."
  expect look_at_stone(tab, Hex(0, 0)) == "ssmss#s"
  tab.click("Slab")
  click_site(tab, Hex(1, 1))
  expect text_of(tab, ".scoreboard dd") == "2 | 1 | 2 of 24"
  expect hand(tab) == "Nook | Neck | Knuckle"
  expect look_at_stone(tab, Hex(1, 1)) == "....mcc"
}

test "a stone is previewed and laid the way that it was turned" {
  tab = open_pool(eight_shapes.unplayed)
  tab.click("Neck")
  tab.click("Neck")
  tab.click("Turn")
  aim_at(tab, west)
  expect look_at_stone(tab, west) == ".#.##.#"
  click_site(tab, west)
  expect look_at_stone(tab, west) == ".#s##.#"
}

test "a tide takes a moment to grow, unless the player has asked for less motion" {
  is_calm = each(false, true)
  tab = open_pool(eight_shapes.unplayed)
  tab.set_reduced_motion(is_calm)
  tab.set_frame_rate(10)
  wait(1s)
  click_site(tab, west)
  wait(100ms)
  expect look_at(tab, Hex(-2, 0)) == (if is_calm { "s" } else { "#" })
  wait(1s)
  expect look_at(tab, Hex(-2, 0)) == "s"
}

test "a crevice that has been besieged for three tides has two pieces left in its ring" {
  tab = open_pool(eight_shapes.winning(5))
  wait(1s)
  expect look_at_ring(tab, Hex(3, -1)) == "###cc"
}

test "random use doesn't break the page" {
  set_time_limit(120s)
  open_pool(eight_shapes.winning(each(0, 23, 24))).run_random_steps(40)
}
