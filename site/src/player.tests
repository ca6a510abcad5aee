// What the page tests share: a player who points at sites and looks at patches.
import json
import test_tabs { BoundingBox, BrowserTab, TestColor, css, open_blank_tab, wait }
import ./art/layout { patch_middle, scale_to_fit, site_middle }
import ./art/point { Point }
import ./rules/game { Move, Record }
import ./rules/hex { Hex }
import ./rules/save { read_save }
import ./rules/stone { places_under }

pub fn open_pool(
  record: Record = Record { shore: :cradle, seed: 1 },
  has_touch_screen: Bool = false,
) -> BrowserTab {
  open_with_saved(json.encode(record), has_touch_screen: has_touch_screen)
}

pub fn open_with_saved(text: Str?, has_touch_screen: Bool = false) -> BrowserTab {
  tab = open_blank_tab()
  if has_touch_screen { tab.add_touch_screen() }
  tab.set_frame_rate(2)
  tab.store(:local, "game", text)
  tab.visit("/")
  tab
}

pub fn saved_record(tab: BrowserTab) -> Record {
  text = tab.stored(:local, "game") else panic("no game has been saved")
  read_save(text) else panic("the save can't be read")
}

pub fn pixel_of(tab: BrowserTab, point: Point) -> Point {
  pixel_in(tab.bounding_box(css("#pool")), point)
}

pub fn pixel_in(box: BoundingBox, point: Point) -> Point {
  Point(box.width, box.height) / 2.0 + point * scale_to_fit(box.width, box.height)
}

pub fn aim_at(tab: BrowserTab, site: Hex) {
  pixel = pixel_of(tab, site_middle(site))
  tab.point_at(css("#pool"), pixel.x, pixel.y)
}

pub fn click_site(tab: BrowserTab, site: Hex) {
  aim_at(tab, site)
  tab.pointer_down()
  tab.pointer_up()
}

pub fn tap_site(tab: BrowserTab, site: Hex) {
  pixel = pixel_of(tab, site_middle(site))
  tab.finger_down(css("#pool"), pixel.x, pixel.y)
  tab.finger_up()
}

pub fn play(tab: BrowserTab, moves: [Move]) {
  for move in moves {
    stone = css(".stones button:nth-child({move.slot + 1})")
    if tab.attribute(stone, "aria-pressed") != "true" { tab.click(stone) }
    for _ in 0..move.turns { tab.click("Turn") }
    click_site(tab, move.site)
  }
}

pub fn text_of(tab: BrowserTab, selector: Str) -> Text { tab.texts(css(selector)).join(" | ") }

pub fn color_at(tab: BrowserTab, point: Point) -> TestColor { colors_at(tab, [point])[0] }

pub fn colors_at(tab: BrowserTab, points: [Point]) -> List<TestColor> {
  box = tab.bounding_box(css("#pool"))
  points.map(point => {
    pixel = pixel_in(box, point)
    tab.color_at(css("#pool"), pixel.x, pixel.y)
  })
}

// What a patch looks like: s, c or m for a crust, `.` for pale rock, `#` for the dark rock of a
// ridge or an empty crevice, and `~` for water.
pub fn look_at(tab: BrowserTab, place: Hex) -> Str {
  look_at_point(tab, patch_middle(place) + Point(1.0, 2.0))
}

pub fn look_at_point(tab: BrowserTab, point: Point) -> Str {
  TestColor { r, g, b, .. } = color_at(tab, point)
  if r > g + 20 and r > b + 20 {
    return if g > b + 15 { "s" } else { "c" }
  }

  if g > r + 30 and g >= b { return "m" }
  if b > r + 45 { "~" } else if r > 120 { "." } else { "#" }
}

// Waits for the pool to settle, and reads a stone in the order of its pattern.
pub fn look_at_stone(tab: BrowserTab, site: Hex) -> Text {
  wait(2.5s)
  places_under(site).map(place => look_at(tab, place)).join("")
}
