// What has to be in sight, whatever the size of the window.
import test_tabs { BoundingBox, css }
import ./player { open_pool }
import ./rules/samples { winning }

with test_tabs

fn is_within(inner: BoundingBox, outer: BoundingBox) -> Bool {
  outer.y <= inner.y and inner.y + inner.height <= outer.y + outer.height
}

test "a phone on its side shows the warning before a pool is chosen" {
  tab = open_pool(record: winning(20))
  tab.resize(844, 390)
  tab.click("New pool")
  expect is_within(tab.bounding_box(css("dialog .warning")), tab.bounding_box(css("dialog")))
}
