// These tell marks apart by their colors. test/pictures.py reads the numbers themselves.
import test_tabs { BrowserTab, css, wait }
import ./art/layout { site_middle }
import ./art/point { Point }
import ./onlooker { colors_at }
import ./player { aim_at, open_pool, play, saved_record, text_of }
import ./rules/eight_shapes
import ./rules/hex { Hex }

with test_tabs

const inks = [
  ("rescue", (0x5c, 0xf0, 0x7a)), ("danger", (0xff, 0x4d, 0x42)),
  ("gain", (0x8f, 0xf0, 0xb0)), ("loss", (0xff, 0x9d, 0x94)),
]

// It looks where a shape or a number's sign would be, whether that's alone or not.
fn marks_seen(tab: BrowserTab, sites: [Hex]) -> List<Text> {
  wait(1s)
  sites.map(site => {
    spots = [-26.0, 1.0, 24.0].map(y => site_middle(site) + Point(-9.0, y))
    colors = colors_at(tab, spots).map(it => (it.r, it.g, it.b))
    inks.filter(ink => colors.has(ink.1)).map(ink => ink.0).join(" ")
  })
}

const three_sites = [Hex(-1, 1), Hex(1, 1), Hex(0, 2)]

test "the marks follow the stone as it's turned, and as another is picked" {
  set_time_limit(120s)
  tab = open_pool(eight_shapes.unplayed)
  expect text_of(tab, ".outlook b") == "1 | 1 | 3 | 1 | 3 | 1 | 3 | 3"
  expect marks_seen(tab, three_sites) == ["gain", "gain", ""]
  for _ in 0..2 { tab.click("Turn") }
  expect marks_seen(tab, three_sites) == ["gain", "loss", ""]
  tab.click("Slab")
  expect marks_seen(tab, three_sites) == ["gain", "gain", ""]
}

test "a rescue shows with a number or without" {
  tab = open_pool(eight_shapes.losing(5))
  expect marks_seen(tab, three_sites) == ["", "", ""]
  play(tab, eight_shapes.losing(6).moves[5..])
  tab.press("1")
  expect marks_seen(tab, three_sites) == ["gain", "rescue", "rescue gain"]
}

test "aiming at a danger raises the alarm" {
  tab = open_pool(eight_shapes.chase_5)
  expect marks_seen(tab, [Hex(2, 0), Hex(1, 1), Hex(0, 1)]) == ["gain", "gain", "danger"]
  expect tab.count(css(".alarm")) == 0
  aim_at(tab, Hex(0, 1))
  expect text_of(tab, ".alarm") == "Sea mat would die out in 4 tides!"
}

test "the marks stay while looking ahead, except under the aimed stone" {
  set_time_limit(120s)
  tab = open_pool(eight_shapes.losing(6))
  tab.press("f")
  expect marks_seen(tab, three_sites) == ["gain", "rescue", "rescue gain"]
  aim_at(tab, Hex(0, 2))
  expect marks_seen(tab, three_sites) == ["gain", "rescue", ""]
  tab.press("shift+f")
  expect marks_seen(tab, three_sites) == ["gain", "rescue", ""]
}

test "M and the switch turn the marks off and on, and the browser keeps the choice" {
  set_time_limit(120s)
  tab = open_pool(eight_shapes.unplayed)
  expect tab.is_checked("Marks")
  tab.press("m")
  tab.reload()
  expect marks_seen(tab, three_sites) == ["", "", ""] and not tab.is_checked("Marks")
  tab.click("Marks")
  tab.reload()
  expect marks_seen(tab, three_sites) == ["gain", "gain", ""] and tab.is_checked("Marks")
  tab.press_in("Marks", "m")
  expect not tab.is_checked("Marks") and saved_record(tab) == eight_shapes.unplayed
}

test "another tab shares the choice, and goes on looking ahead" {
  set_time_limit(120s)
  (tab, other) = (open_pool(eight_shapes.unplayed), open_pool(eight_shapes.unplayed))
  tab.press("f")
  other.press("m")
  expect not tab.is_checked("Marks") and text_of(tab, "#shown-tide") == "Looking ahead to tide 1"
  expect text_of(other, "#shown-tide") == "Showing now"
}
