import test_tabs { BrowserTab, css, wait }
import ./art/layout { corner_point }
import ./art/point { Point }
import ./onlooker { color_at, look_at }
import ./player { click_site, hand, open_pool, patches, play, text_of }
import ./rules/basin { open_sites, sites }
import ./rules/eight_shapes
import ./rules/game { Move }
import ./rules/hex { Hex }
import ./rules/history { Record }
import ./rules/nine_shapes
import ./rules/samples { first_moves }
import ./rules/shrimp { Corner }
import ./rules/stone { places_under }

with test_tabs

test "a whole game ends with its score, its stars and its chart" {
  set_time_limit(120s)
  tab = open_pool(eight_shapes.unplayed)
  play(tab, eight_shapes.winning(24).moves)
  expect text_of(tab, ".scoreboard dd") == "80 | 8 | 24 of 24"
  expect text_of(tab, ".ending h2, .ending p") == "All three lived! | ★★★ A teeming pool."
  expect tab.attribute(css("figure svg"), "aria-label")
    == "1, 1, 3, 1, 4, 5, 11, 6, 1, 1, 2, 3, 3, 2, 1, 3, 1, 0, 2, 4, 5, 5, 7, 8"
  expect text_of(tab, "figcaption") == "Shrimp at each tide, 11 at most"
  expect tab.attribute(css("figure rect:nth-of-type(7)"), "height") == "42"
  expect tab.attribute(css("figure rect:nth-of-type(18)"), "height") == "2"
  click_site(tab, Hex(0, 3))
  tab.reload()
  expect text_of(tab, "#tide") == "24 of 24" and text_of(tab, "#shore") == "The Cradle · best 80"
}

test "a full pool is drawn patch for patch" {
  set_time_limit(120s)
  tab = open_pool(eight_shapes.winning(24))
  wait(1s)
  stones = sites.map(site => places_under(site).map(place => look_at(tab, place)).join(""))
  expected = """
    ~~~~~~~ ~~~~~~~ ~~~~~~~ ~~~~~~~
    m##c##m ccccccc ~~~~~~~ ~~~~~~~ ~~~~~~~
    smsssmc sccsmsc csccccc s#c#ssc sccsscc ##cs#cc
    #cmsssm ccccccs cc#s#cc smmms#s m#mmm#c #ssmmss ##cc#sc
    mc#s#mc #m#sm#s sssccmc mmm#ssm #mmmmmm #c#mm#s
    ss##sss mmmmmmm ccmmmcs mm##mmm m##mmmm
    ~~~~~~~ ~~~~~~~ ..#..mm ~~~~~~~
    """
  expect stones.join(" ") == expected.replace("\n", " ")
}

test "shrimp are drawn at the corners where three colors meet, and at no others nearby" {
  set_time_limit(120s)
  tab = open_pool(eight_shapes.winning(24))
  wait(1s)
  var seen = List<(Int, Int, Bool)>()
  for q in -4..=0 {
    for r in -1..=2 {
      for is_right in [false, true] {
        // A shrimp's pale back arches over its corner.
        back = color_at(tab, corner_point(Corner { place: Hex(q, r), is_right }) - Point(0.0, 10.0))
        if back.r == 255 and back.g > 210 and back.b > 190 { seen.push((q, r, is_right)) }
      }
    }
  }

  expect seen == [(-3, 1, false), (-3, 1, true), (-2, 1, true), (-1, 0, false)]
}

test "the game is lost when a crust dies out, and Undo brings it back" {
  tab = open_pool(eight_shapes.losing(9))
  play(tab, eight_shapes.losing(10).moves[9..])
  click_site(tab, Hex(1, 1))
  expect text_of(tab, ".ending h2") == "Sea mat died out" and tab.count(css(".stars")) == 0
  expect text_of(tab, ".scoreboard dd") == "16 | 0 | 10 of 24"
    and text_of(tab, "#shore") == "The Cradle"
  tab.click("Undo")
  expect text_of(tab, ".outlook p") == "Sea mat would die out in 1 tide!"
}

test "a death at the last tide is a loss" {
  set_time_limit(120s)
  whole = nine_shapes.lost_at_the_last
  tab = open_pool(first_moves(whole, 23))
  expect text_of(tab, "#score") == "43" and patches(tab) == "1 | 47 | 99"
  play(tab, whole.moves[23..])
  expect text_of(tab, "#score, #tide") == "43 | 24 of 24" and patches(tab) == "0 | 63 | 89"
  expect text_of(tab, ".ending h2") == "Sponge died out" and tab.count(css(".stars")) == 0
  expect tab.stored(:local, "best") is none
  tab.click("New pool")
  expect tab.is_visible("This ends the game that you're playing.")
}

test "Try again deals the same stones" {
  tab = open_pool(eight_shapes.losing(10))
  tab.click("Try again")
  expect text_of(tab, "#tide") == "0 of 24" and hand(tab) == "Cove | Neck | Slab"
}

test "a lower score doesn't replace the best one" {
  tab = open_pool(eight_shapes.winning(23))
  tab.store(:local, "best", `[["cradle",95]]`)
  play(tab, eight_shapes.winning(24).moves[23..])
  expect text_of(tab, "#score") == "80" and text_of(tab, "#shore") == "The Cradle · best 95"
}

test "a middling score earns two stars" {
  var record = eight_shapes.winning(12)
  while record.moves.size < 24 {
    record.moves.push(Move { slot: 0, turns: 0, site: open_sites(record.replay().pool)[0] })
  }

  tab = open_pool(record)
  expect text_of(tab, "#score, .ending p") == "62 | ★★☆ Score 80 for the next star."
}

test "the stars change at 40 and at 80, and not a point sooner" {
  set_time_limit(120s)
  (record, shown) = each(
    (eight_shapes.islands_0, "0 | ★☆☆ Score 40 for the next star."),
    (eight_shapes.chase_39, "39 | ★☆☆ Score 40 for the next star."),
    (eight_shapes.islands_40, "40 | ★★☆ Score 80 for the next star."),
    (eight_shapes.cradle_79, "79 | ★★☆ Score 80 for the next star."),
  )
  tab = open_pool(record)
  expect text_of(tab, "#score, .ending p") == shown
  expect tab.name_of(css(".stars"))
    == if shown.contains("★★") { "2 of 3 stars" } else { "1 of 3 stars" }
}

// Lays a game's last stone in a new tab, which shares the storage of any others.
fn finish(record: Record) -> BrowserTab {
  tab = open_pool(first_moves(record, 23))
  play(tab, record.moves[23..])
  tab
}

fn listed_bests(tab: BrowserTab) -> List<Text> {
  tab.click("New pool")
  bests = [1, 2, 3].map(row => text_of(tab, ".shores button:nth-child({row}) .best"))
  tab.click("Cancel")
  bests
}

test "a best score belongs to the pool in which it was won, in every tab" {
  set_time_limit(240s)
  first = finish(eight_shapes.chase_39)
  expect listed_bests(first) == ["", "", "Your best: 39"]
  expect text_of(first, "#shore") == "The Chase · best 39"
  expect text_of(finish(eight_shapes.islands_0), "#shore") == "Three Islands · best 0"
  expect text_of(finish(eight_shapes.cradle_79), "#shore") == "The Cradle · best 79"
  expect text_of(finish(eight_shapes.islands_40), "#shore") == "Three Islands · best 40"
  expect listed_bests(first) == ["Your best: 79", "Your best: 40", "Your best: 39"]
  first.reload()
  expect listed_bests(first) == ["Your best: 79", "Your best: 40", "Your best: 39"]
}

test "a win keeps the best scores that another tab has just saved, before this one hears of them" {
  tab = open_pool(first_moves(eight_shapes.chase_39, 23))
  tab.store(:local, "best", `[["cradle",95],["chase",12]]`, is_heard: false)
  play(tab, eight_shapes.chase_39.moves[23..])
  expect listed_bests(tab) == ["Your best: 95", "", "Your best: 39"]
}
