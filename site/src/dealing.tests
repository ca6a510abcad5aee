// Which stones the page deals.
import test_tabs { css, wait }
import ./player { choose_pool, click_site, hand, open_page, open_pool, play, saved_record, text_of }
import ./rules/earlier_saves { saved_before_redo, saved_before_triplets }
import ./rules/eight_shapes
import ./rules/hex { Hex }
import ./rules/nine_shapes
import ./rules/samples { first_moves, taken_back_to }
import ./rules/shore { Shore }

with test_tabs

const nine_names: List<Text> = [
  "Cove", "Knuckle", "Ledge", "Neck", "Nook", "Slab", "Triplets", "Twins", "Wall",
]

test "a new game that's won has had two rounds of all nine shapes, and then no repeat" {
  set_time_limit(300s)
  tab = open_pool(eight_shapes.unplayed)
  tab.set_reduced_motion(true)
  choose_pool(tab, :cradle, uses_todays_stones: each(true, false))
  var dealt = tab.texts(css(".stones button"))
  for tide in 1..=24 {
    for key in ["h", "enter"] { tab.press(key) }
    slot = saved_record(tab).moves[tide - 1].slot
    if tide < 24 { dealt.push(tab.texts(css(".stones button"))[slot]) }
  }

  expect text_of(tab, ".ending h2") == "All three lived!"
  expect dealt[..9].sorted() == nine_names and dealt[9..18].sorted() == nine_names
  expect Set.of(dealt[18..]).size == 8
}

test "a first visit, and today's stones in any pool, bring the same stones in the same order" {
  set_time_limit(240s)
  tab = open_page(none)
  chosen = each(none, some(Shore.cradle), some(Shore.islands), some(Shore.chase))
  if chosen is some(shore) { choose_pool(tab, shore) }
  expect hand(tab) == "Triplets | Knuckle | Slab"

  // These sites are open in every pool.
  for (key, site) in [("2", Hex(2, -1)), ("3", Hex(3, -1)), ("1", Hex(3, -2))] {
    tab.press(key)
    click_site(tab, site)
  }

  expect hand(tab) == "Cove | Wall | Twins"
}

test "a game with nine shapes keeps them through its time-lapse, Try again and a reload" {
  set_time_limit(120s)
  tab = open_pool(nine_shapes.cradle_106)
  tab.click("Watch it grow")
  wait(5s)
  expect text_of(tab, ".scoreboard dd") == "15 | 7 | 5 of 24"
  tab.click("Try again")
  tab.reload()
  expect hand(tab) == "Triplets | Knuckle | Slab"
  expect saved_record(tab) == taken_back_to(nine_shapes.cradle_106, 0)
}

test "tabs that are open together follow a change of deal, though the seed is the same" {
  set_time_limit(120s)
  tabs = [0, 1].map(_ => open_pool(first_moves(eight_shapes.islands_40, 0)))
  expect hand(tabs[1]) == "Ledge | Cove | Slab"
  choose_pool(tabs[0], :islands)
  expect hand(tabs[1]) == "Triplets | Knuckle | Slab"
  click_site(tabs[1], Hex(0, 0))
  expect hand(tabs[0]) == "Wall | Knuckle | Slab" and saved_record(tabs[0]).deal == :nine_shapes
}

test "a game that was saved with eight shapes keeps them, even with today's seed and no moves" {
  set_time_limit(120s)
  tab = open_page(saved_before_triplets(first_moves(eight_shapes.islands_40, 0)))
  expect hand(tab) == "Ledge | Cove | Slab"
  play(tab, eight_shapes.islands_40.moves[..3])
  tab.reload()
  expect hand(tab) == "Nook | Twins | Wall"
}

test "a game that was saved with eight shapes keeps them through Try again, Redo and Undo" {
  set_time_limit(120s)
  tab = open_page(saved_before_redo(eight_shapes.losing(10)))
  tab.click("Try again")
  tab.reload()
  expect hand(tab) == "Cove | Neck | Slab"
  for button in ["Redo", "Redo", "Redo", "Undo"] { tab.click(button) }
  tab.reload()
  expect hand(tab) == "Cove | Nook | Knuckle"
}
