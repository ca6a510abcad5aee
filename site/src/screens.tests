// What has to be in sight, whatever the size of the window.
import random
import test_tabs { BoundingBox, BrowserTab, css }
import ./art/layout { patch_middle, site_middle, site_outline }
import ./art/point { Point }
import ./player { Device, hand, open_pool, pixel_in, pixel_of }
import ./rules/basin { sites }
import ./rules/eight_shapes
import ./rules/hex { Hex }
import ./rules/nine_shapes
import ./rules/samples { first_moves }
import ./rules/stone { places_under }

with test_tabs

// Phones both ways up, a tablet, a small window and a laptop.
const screens = [
  (320, 568), (390, 664), (667, 375), (844, 390), (768, 1024), (900, 610), (1280, 800),
]

const touch_screen = Device { has_touch_screen: true }

fn is_within(inner: BoundingBox, outer: BoundingBox) -> Bool {
  outer.x <= inner.x <= outer.x + outer.width - inner.width
    and outer.y <= inner.y <= outer.y + outer.height - inner.height
}

test "on every screen, the warning is in sight along with whichever pool is about to be chosen" {
  set_time_limit(120s)
  tab = open_pool(eight_shapes.winning(20), device: Device { size: screens[each(0..screens.size)] })
  tab.click("New pool")
  for row in [1, 2, 3, 2, 1] {
    choice = css(".shores button:nth-child({row})")
    tab.focus(choice)
    warning = tab.bounding_box(css("dialog .warning"))
    expect is_within(warning, tab.bounding_box(css("dialog")))
    expect not warning.overlaps(tab.bounding_box(choice))
  }
}

test "the alarm leaves the middle of every patch in sight" {
  set_time_limit(120s)
  tab = open_pool(eight_shapes.losing(7), device: Device { size: screens[each(0..screens.size)] })
  middles = sites.flat_map(site => places_under(site).map(patch_middle))
  highest = middles.min_by(it => it.y) else panic("the basin is empty")
  alarm = tab.bounding_box(css(".alarm"))
  expect alarm.y + alarm.height < tab.bounding_box(css("#pool")).y + pixel_of(tab, highest).y
}

test "the footer never hides the button that has the focus" {
  set_time_limit(120s)
  tab = open_pool(eight_shapes.losing(10), device: Device { size: screens[each(0..screens.size)] })
  tab.focus(css("#pool"))
  tab.press("tab")
  while not tab.is_focused("How to play") {
    expect not tab.bounding_box(css(":focus")).overlaps(tab.bounding_box(css(".panel > footer")))
    tab.press("tab")
  }
}

test "the page can't be scrolled past its end" {
  set_time_limit(120s)
  screen = screens[each(0..screens.size)]
  tab = open_pool(eight_shapes.losing(7), device: Device { size: screen })
  tab.scroll_by(css("#pool"), 0.0, 2000.0)
  page = tab.bounding_box(css("main"))
  expect (page.y + page.height).round() >= F64(screen.1)
}

test "a small phone on its side shows the whole pool and the hand" {
  tab = open_pool(eight_shapes.winning(12), device: Device { size: (667, 375) })
  window = BoundingBox { x: 0.0, y: 0.0, width: 667.0, height: 375.0 }
  expect is_within(tab.bounding_box(css("#pool")), window)
  expect is_within(tab.bounding_box(css(".hand")), window)
}

// Where a point of the picture is in the window.
fn spot_at(pool: BoundingBox, point: Point) -> BoundingBox {
  pixel = pixel_in(pool, point)
  BoundingBox { x: pool.x + pixel.x, y: pool.y + pixel.y, width: 1.0, height: 1.0 }
}

fn expect_a_move_needs_no_scrolling(tab: BrowserTab, width: Int, height: Int) {
  tab.resize(width, height)
  window = BoundingBox { x: 0.0, y: 0.0, width: F64(width), height: F64(height) }
  pool = tab.bounding_box(css("#pool"))
  others = tab.bounding_boxes(css(".stage > :not(#pool), .panel > *"))
  for site in sites {
    expect site_outline(site, 0.0).all(corner => is_within(spot_at(pool, corner), window))
    expect not others.any(other => other.overlaps(spot_at(pool, site_middle(site))))
  }

  expect_in_sight(tab, "Lay stone", width, height)
  for needed in [
    "#score",
    "#tide",
    ".stones button",
    ".tools button",
    ".outlook button, .outlook b",
  ] {
    expect_in_sight(tab, css(needed), width, height)
  }

  expect not tab.overflows_horizontally(css("html, .panel > *, .panel button"))
}

fn expect_in_sight(tab: BrowserTab, target: Str, width: Int, height: Int) {
  window = BoundingBox { x: 0.0, y: 0.0, width: F64(width), height: F64(height) }
  footer = tab.bounding_box(css(".panel > footer"))
  for box in tab.bounding_boxes(target) {
    expect is_within(box, window) and not box.overlaps(footer)
  }
}

test "a phone on its side shows all that it takes to follow a hint, and to look ahead" {
  set_time_limit(120s)
  (width, height) = each((640, 360), (667, 375), (760, 360), (844, 390))
  tab = open_pool(eight_shapes.winning(12), device: each(Device {}, touch_screen))
  tab.resize(width, height)
  tab.click("Hint")
  expect_a_move_needs_no_scrolling(tab, width, height)
  tab.click(css(".outlook small", text: "Tide 20"))
  expect tab.count(css(".outlook button")) == 8
  expect_a_move_needs_no_scrolling(tab, width, height)
}

// Reads the first stone of the hand in the order of its pattern, with `o` for a crevice's black.
fn first_picture(tab: BrowserTab) -> Text {
  picture = css(".stones button:first-child canvas")
  width = tab.bounding_box(picture).width
  letters = places_under(Hex {}).map(place => {
    pixel = Point(width, width) / 2.0 + (patch_middle(place) - Point(0.0, 7.0)) * (width / 185.0)
    color = tab.color_at(picture, pixel.x, pixel.y)
    if color.a == 0 { "~" } else if color.r < 30 { "o" } else if color.r > 120 { "." } else { "?" }
  })

  letters.join("")
}

test "a phone shows the Triplets' crevices and their whole name, even in a hand of three" {
  set_time_limit(240s)
  (width, height) = each((640, 360), (360, 640))
  (record, names) = each(
    (first_moves(nine_shapes.cradle_106, 0), "Triplets | Knuckle | Slab"),
    (nine_shapes.three_triplets, "Triplets | Triplets | Triplets"),
  )
  tab = open_pool(record, device: touch_screen)
  tab.press("down")
  expect_a_move_needs_no_scrolling(tab, width, height)
  expect hand(tab) == names and first_picture(tab) == ".o.o.o."

  // A long name mustn't squeeze its picture either.
  expect tab.bounding_boxes(css(".stones canvas")).all(box => box.width == 48.0)
  tab.tap("Turn")
  expect first_picture(tab) == "..o.o.o"
}

test "a move still needs no scrolling after an ending or a dialog" {
  set_time_limit(120s)
  tab = open_pool(eight_shapes.losing(10), device: touch_screen)
  tab.resize(640, 360)
  tab.scroll_by(css(".panel"), 0.0, 150.0)
  tab.click(each("Undo", "Try again"))
  tab.press("up")
  expect_a_move_needs_no_scrolling(tab, 640, 360)
  for button in ["How to play", "Back to the pool", "New pool", "Cancel"] { tab.click(button) }
  expect_a_move_needs_no_scrolling(tab, 640, 360)
}

// The smallest, the squarest and the flattest, both sides of each size where the layout changes,
// and some at random.
fn wide_windows() -> List<(Int, Int)> {
  var windows: List<(Int, Int)> = [
    (640, 360), (640, 639), (1920, 360), (800, 360), (801, 360), (800, 799), (801, 800),
    (801, 450), (801, 451), (801, 600), (801, 601), (965, 601), (801, 781), (942, 941),
  ]
  var rng = random.new(1)
  for _ in 0..10 {
    width = rng.between(640, 1100)
    windows.push((width, rng.between(360, width - 1)))
  }

  windows
}

test "any wide window shows all that a move takes, along with a tip, an alarm or a best score" {
  set_time_limit(240s)
  tab = open_pool(
    each(eight_shapes.unplayed, first_moves(eight_shapes.islands_40, 1), eight_shapes.losing(9))
  )
  tab.store(:local, "best", `[["islands",140]]`)
  for key in ["up", "f"] { tab.press(key) }
  expect tab.is_visible(css(".notices p"))
  for (width, height) in wide_windows() { expect_a_move_needs_no_scrolling(tab, width, height) }
}

test "any wide window shows all four of an ending's buttons" {
  set_time_limit(240s)
  tab = open_pool(each(eight_shapes.winning(24), eight_shapes.losing(10)), device: touch_screen)
  tab.store(:local, "best", `[["cradle",140]]`)
  expect tab.count(css(".ending button")) == 4
  for (width, height) in wide_windows() + [(667, 375), (844, 390)] {
    tab.resize(width, height)
    expect_in_sight(tab, css("#score, .ending button"), width, height)
  }
}

test "an upright phone shows the pool, the hand and the eight tides together" {
  set_time_limit(240s)
  tab = open_pool(first_moves(eight_shapes.islands_40, 12), device: touch_screen)
  tab.store(:local, "best", `[["islands",140]]`)
  for key in ["up", "f"] { tab.press(key) }
  expect tab.count(css(".outlook button")) == 8
  for (width, height) in [(360, 640), (390, 664), (430, 640), (412, 915), (639, 640), (768, 1024)] {
    expect_a_move_needs_no_scrolling(tab, width, height)
    expect_in_sight(tab, css("#pool, .outlook p"), width, height)
  }
}

test "the alarm, the tide that's shown and Lay stone hide neither each other nor any site's marks" {
  set_time_limit(240s)
  tab = open_pool(eight_shapes.losing(8), device: touch_screen)
  for key in ["up", "f", "f"] { tab.press(key) }
  for (width, height) in wide_windows() + [(360, 640), (390, 664)] {
    tab.resize(width, height)
    pool = tab.bounding_box(css("#pool"))
    boxes = tab.bounding_boxes(css(".alarm, #shown-tide, .confirm"))
    expect boxes.map(box => boxes.count(other => other.overlaps(box))) == [1, 1, 1]
    for site in sites {
      for corner in site_outline(site, 38.0) {
        expect not boxes.any(box => box.overlaps(spot_at(pool, corner)))
      }
    }
  }
}

test "a laptop shows the whole field guide" {
  set_time_limit(120s)
  tab = open_pool(
    each(eight_shapes.unplayed, eight_shapes.winning(24), eight_shapes.losing(10)),
    device: each(Device {}, touch_screen),
  )
  tab.store(:local, "best", `[["cradle",140]]`)
  tab.resize(1366, 768)
  expect_in_sight(tab, css(".guide li"), 1366, 768)
}
