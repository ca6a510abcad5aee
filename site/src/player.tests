// What the page tests share: a player who opens the page, plays and reads its words. onlooker.tests
// reads the canvas.
import test_tabs { BoundingBox, BrowserTab, css, open_blank_tab }
import ./art/layout { scale_to_fit, site_middle }
import ./art/point { Point }
import ./rules/game { Move }
import ./rules/hex { Hex }
import ./rules/history { Record }
import ./rules/save { read_save, write_save }
import ./rules/shore { Shore }

// With no size, the window is 1280 by 800.
pub data Device { size: (Int, Int)? = none, pixel_ratio: F64 = 1.0, has_touch_screen: Bool = false }

// Opens the page with this text as its saved game, or with none. A test's tabs share their storage,
// so any best scores stay unless it's given others.
pub fn open_page(game: Str?, bests: Str? = none, device: Device = Device {}) -> BrowserTab {
  tab = open_blank_tab()
  if device.has_touch_screen { tab.add_touch_screen() }
  if device.size is some((width, height)) {
    tab.resize(width, height, pixel_ratio: device.pixel_ratio)
  }

  tab.set_frame_rate(2)
  tab.store(:local, "game", game)
  if bests is not none { tab.store(:local, "best", bests) }
  tab.visit("/")
  tab
}

// Opens a game as today's page saves it. rules/earlier_saves.tests has the other versions' texts.
pub fn open_pool(record: Record, bests: Str? = none, device: Device = Device {}) -> BrowserTab {
  open_page(write_save(record), bests: bests, device: device)
}

pub fn saved_record(tab: BrowserTab) -> Record {
  text = tab.stored(:local, "game") else panic("no game has been saved")
  read_save(text) else panic("the save can't be read")
}

pub fn pixel_of(tab: BrowserTab, point: Point) -> Point {
  pixel_in(tab.bounding_box(css("#pool")), point)
}

pub fn pixel_in(box: BoundingBox, point: Point) -> Point {
  Point(box.width, box.height) / 2.0 + point * scale_to_fit(box.width, box.height)
}

pub fn aim_at(tab: BrowserTab, site: Hex) {
  pixel = pixel_of(tab, site_middle(site))
  tab.point_at(css("#pool"), pixel.x, pixel.y)
}

pub fn click_site(tab: BrowserTab, site: Hex) {
  aim_at(tab, site)
  tab.pointer_down()
  tab.pointer_up()
}

pub fn tap_site(tab: BrowserTab, site: Hex) {
  pixel = pixel_of(tab, site_middle(site))
  tab.finger_down(css("#pool"), pixel.x, pixel.y)
  tab.finger_up()
}

pub type Means = arrow | hint | mouse | tap

pub fn aim_by(tab: BrowserTab, means: Means) {
  match means {
    :arrow => tab.press("up")
    :hint => tab.press("h")
    :mouse => aim_at(tab, Hex(1, 1))
    :tap => tap_site(tab, Hex(1, 1))
  }
}

pub fn play(tab: BrowserTab, moves: [Move]) {
  for move in moves {
    stone = css(".stones button:nth-child({move.slot + 1})")
    if tab.attribute(stone, "aria-pressed") != "true" { tab.click(stone) }
    for _ in 0..move.turns { tab.click("Turn") }
    click_site(tab, move.site)
  }
}

// It goes through the New pool dialog.
pub fn choose_pool(tab: BrowserTab, shore: Shore, uses_todays_stones: Bool = true) {
  tab.click("New pool")
  if not uses_todays_stones { tab.click("Today's stones, in the same order for everyone") }
  tab.click(button_for(shore))
}

pub fn button_for(shore: Shore) -> Text { css(".shores b", text: shore.label) }

pub fn text_of(tab: BrowserTab, selector: Str) -> Text { tab.texts(css(selector)).join(" | ") }

pub fn hand(tab: BrowserTab) -> Text { text_of(tab, ".stones button") }

// The counts for sponge, coral and sea mat.
pub fn patches(tab: BrowserTab) -> Text { text_of(tab, ".cover").replace(" of the patches", "") }

pub fn is_aiming(tab: BrowserTab) -> Bool { tab.count(css("#pool.aiming")) == 1 }
