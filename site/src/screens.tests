// What has to be in sight, whatever the size of the window.
import test_tabs { BoundingBox, BrowserTab, css }
import ./art/layout { patch_middle }
import ./player { open_pool, pixel_of }
import ./rules/basin { sites }
import ./rules/game { Record }
import ./rules/samples { losing, winning }
import ./rules/stone { places_under }

with test_tabs

// Phones both ways up, a tablet, a small window and a laptop.
const screens = [
  (320, 568), (390, 664), (667, 375), (844, 390), (768, 1024), (900, 610), (1280, 800),
]

fn open_on(screen: (Int, Int), record: Record) -> BrowserTab {
  tab = open_pool(record: record)
  tab.resize(screen.0, screen.1)
  tab
}

fn is_within(inner: BoundingBox, outer: BoundingBox) -> Bool {
  outer.y <= inner.y and inner.y + inner.height <= outer.y + outer.height
}

test "on every screen, the warning is in sight along with whichever pool is about to be chosen" {
  set_time_limit(120s)
  tab = open_on(screens[each(0..screens.size)], winning(20))
  tab.click("New pool")
  for row in [1, 2, 3, 2, 1] {
    choice = css(".shores button:nth-child({row})")
    tab.focus(choice)
    warning = tab.bounding_box(css("dialog .warning"))
    expect is_within(warning, tab.bounding_box(css("dialog")))
    expect not warning.overlaps(tab.bounding_box(choice))
  }
}

test "the alarm leaves the middle of every patch in sight" {
  set_time_limit(120s)
  tab = open_on(screens[each(0..screens.size)], losing(7))
  middles = sites.flat_map(site => places_under(site).map(patch_middle))
  highest = middles.min_by(it => it.y) else panic("the basin is empty")
  alarm = tab.bounding_box(css(".alarm"))
  expect alarm.y + alarm.height < tab.bounding_box(css("#pool")).y + pixel_of(tab, highest).y
}

test "the footer never hides the button that has the focus" {
  set_time_limit(120s)
  tab = open_on(screens[each(0..screens.size)], losing(10))
  tab.focus(css("#pool"))
  tab.press("tab")
  while not tab.is_focused("How to play") {
    expect not tab.bounding_box(css(":focus")).overlaps(tab.bounding_box(css(".panel > footer")))
    tab.press("tab")
  }
}

test "the page can't be scrolled past its end" {
  set_time_limit(120s)
  screen = screens[each(0..screens.size)]
  tab = open_on(screen, losing(7))
  tab.scroll_by(css("#pool"), 0.0, 2000.0)
  page = tab.bounding_box(css("main"))
  expect (page.y + page.height).round() >= F64(screen.1)
}

test "a small phone on its side shows the whole pool and the hand" {
  tab = open_on((667, 375), winning(12))
  window = BoundingBox { x: 0.0, y: 0.0, width: 667.0, height: 375.0 }
  expect is_within(tab.bounding_box(css("#pool")), window)
  expect is_within(tab.bounding_box(css(".hand")), window)
}
