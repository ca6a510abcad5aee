// Aiming and laying by mouse, by finger, and by a click that no pointer made. test/devices.py tries
// a pen.
import test_tabs { BrowserTab, css }
import ./art/layout { site_middle }
import ./onlooker { look_at_stone }
import ./player {
  Device, Means, aim_at, aim_by, button_for, click_site, is_aiming, open_pool, pixel_of,
  saved_record, tap_site, text_of,
}
import ./rules/eight_shapes
import ./rules/hex { Hex }

with test_tabs

const west = Hex(-1, 0)
const east = Hex(2, 0)
const phone = Device { size: (390, 800), pixel_ratio: 2.0, has_touch_screen: true }

test "a right click turns the stone and doesn't lay it" {
  tab = open_pool(eight_shapes.unplayed)
  aim_at(tab, west)
  tab.right_click(css("#pool"))
  expect look_at_stone(tab, west) == "..###.."
  expect text_of(tab, "#tide") == "0 of 24"
}

test "a click on a stone, on far water or on the shore lays nothing" {
  tab = open_pool(eight_shapes.unplayed)
  for site in [Hex(0, 0), Hex(-3, 0), Hex(-4, 2)] { click_site(tab, site) }
  expect text_of(tab, "#tide") == "0 of 24"
}

test "a double click lays one stone" {
  tab = open_pool(eight_shapes.unplayed)
  aim_at(tab, west)
  tab.double_click(css("#pool"))
  expect text_of(tab, "#tide") == "1 of 24"
}

test "a press that's dragged off the pool lays nothing, and leaves no preview" {
  tab = open_pool(eight_shapes.unplayed)
  aim_at(tab, west)
  tab.pointer_down()
  tab.point_at(css("h1"), 5.0, 5.0)
  tab.pointer_up()
  expect text_of(tab, "#tide") == "0 of 24" and look_at_stone(tab, west) == "~~~~~~~"
}

test "on a phone, one tap aims, and a second tap or the button lays the stone" {
  tab = open_pool(eight_shapes.unplayed)
  tab.resize(360, 760)
  expect not tab.overflows_horizontally(css("html"))
  tap_site(tab, Hex(1, 1))
  tap_site(tab, west)
  expect text_of(tab, "#tide") == "0 of 24"
  tap_site(tab, west)
  expect look_at_stone(tab, west) == ".#s#..." and not tab.is_visible("Lay stone")
  tap_site(tab, Hex(1, 1))
  tab.tap("Slab")
  tab.tap("Lay stone")
  expect text_of(tab, "#tide") == "2 of 24"
}

fn touch(tab: BrowserTab, site: Hex) {
  pixel = pixel_of(tab, site_middle(site))
  tab.finger_down(css("#pool"), pixel.x, pixel.y)
}

// A click lays the stone if it's already aimed there. Chromium ends a finger's hover before its
// click, which would hide the mistake, so this looks while the finger is still down.
test "a finger aims nothing until it lifts, and lays nothing until its second tap" {
  tab = open_pool(eight_shapes.unplayed, device: phone)
  touch(tab, west)
  expect not is_aiming(tab) and look_at_stone(tab, west) == "~~~~~~~"
  tab.finger_up()
  expect is_aiming(tab) and text_of(tab, "#tide") == "0 of 24"
  touch(tab, west)
  expect text_of(tab, "#tide") == "0 of 24"
  tab.finger_up()
  expect not is_aiming(tab) and text_of(tab, "#tide") == "1 of 24"
}

test "a second touch that slides away, or is interrupted, lays nothing" {
  tab = open_pool(eight_shapes.unplayed, device: phone)
  tap_site(tab, west)
  touch(tab, west)
  if each(true, false) {
    pixel = pixel_of(tab, site_middle(east))
    tab.finger_move(css("#pool"), pixel.x, pixel.y)
    tab.finger_up()
  } else {
    tab.cancel_touch()
  }

  expect is_aiming(tab) and text_of(tab, "#tide") == "0 of 24"
}

test "a tap only aims again after a tap elsewhere, an Undo or a new pool" {
  tab = open_pool(eight_shapes.unplayed, device: phone)
  for site in [west, Hex(0, 0), west, east, west] { tap_site(tab, site) }
  expect text_of(tab, "#tide") == "0 of 24"
  for site in [west, east] { tap_site(tab, site) }
  expect text_of(tab, "#tide") == "1 of 24"
  tab.tap("Undo")
  tap_site(tab, east)
  expect is_aiming(tab) and text_of(tab, "#tide") == "0 of 24"
  tab.tap("New pool")
  tab.tap(button_for(:cradle))
  tap_site(tab, east)
  expect is_aiming(tab) and text_of(tab, "#tide") == "0 of 24"
}

// Without a detail, `fire_event` would imitate a real mouse.
fn send_bare_click(tab: BrowserTab) { tab.fire_event(css("#pool"), "click", detail: "0") }

test "a click that no pointer made lays the stone that's aimed" {
  tab = open_pool(eight_shapes.unplayed)
  send_bare_click(tab)
  expect text_of(tab, "#tide") == "0 of 24"
  tab.press("left")
  send_bare_click(tab)
  expect text_of(tab, "#tide") == "1 of 24" and look_at_stone(tab, Hex(-1, 0)) == ".#s#..."
}

test "however a stone was aimed, a bare click does just what Enter does" {
  set_time_limit(120s)
  means = Means.all[each(0..Means.all.size)]
  outcomes = [true, false].map(is_by_enter => {
    tab = open_pool(eight_shapes.losing(6))
    aim_by(tab, means)
    if is_by_enter { tab.press_in(css("#pool"), "enter") } else { send_bare_click(tab) }

    expect text_of(tab, "#tide") == "7 of 24"
    outcome = (saved_record(tab), tab.screen())
    tab.close()
    outcome
  })

  expect outcomes[0] == outcomes[1]
}
