import test_tabs { css, open_tab, wait }

test "the page draws a pool" with test_tabs {
  tab = open_tab("/")
  wait(100ms)
  box = tab.bounding_box(css("#pool"))
  expect tab.color_at(css("#pool"), box.width / 2.0, box.height / 2.0).a == 255
}
