// What has to be in sight, whatever the size of the window.
import test_tabs { BoundingBox, BrowserTab, css }
import ./player { open_pool }
import ./rules/game { Record }
import ./rules/samples { winning }

with test_tabs

// Phones both ways up, a tablet, a small window and a laptop.
const screens = [
  (320, 568), (390, 664), (667, 375), (844, 390), (768, 1024), (900, 610), (1280, 800),
]

fn open_on(screen: (Int, Int), record: Record) -> BrowserTab {
  tab = open_pool(record: record)
  tab.resize(screen.0, screen.1)
  tab
}

fn is_within(inner: BoundingBox, outer: BoundingBox) -> Bool {
  outer.y <= inner.y and inner.y + inner.height <= outer.y + outer.height
}

test "on every screen, the warning is in sight along with whichever pool is about to be chosen" {
  set_time_limit(120s)
  tab = open_on(screens[each(0..screens.size)], winning(20))
  tab.click("New pool")
  for row in [1, 2, 3, 2, 1] {
    choice = css(".shores button:nth-child({row})")
    tab.focus(choice)
    warning = tab.bounding_box(css("dialog .warning"))
    expect is_within(warning, tab.bounding_box(css("dialog")))
    expect not warning.overlaps(tab.bounding_box(choice))
  }
}
