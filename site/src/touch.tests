// A finger's first tap only aims.
import test_tabs { BrowserTab, css }
import ./art/layout { site_middle }
import ./onlooker { look_at_stone }
import ./player { Device, button_for, is_aiming, open_pool, pixel_of, tap_site, text_of }
import ./rules/eight_shapes
import ./rules/hex { Hex }

with test_tabs

const west = Hex(-1, 0)
const east = Hex(2, 0)
const phone = Device { size: (390, 800), pixel_ratio: 2.0, has_touch_screen: true }

fn touch(tab: BrowserTab, site: Hex) {
  pixel = pixel_of(tab, site_middle(site))
  tab.finger_down(css("#pool"), pixel.x, pixel.y)
}

// A click lays the stone if it's already aimed there. Chromium ends a finger's hover before its
// click, which would hide the mistake, so this looks while the finger is still down.
test "a finger aims nothing until it lifts, and lays nothing until its second tap" {
  tab = open_pool(eight_shapes.unplayed, device: phone)
  touch(tab, west)
  expect not is_aiming(tab) and look_at_stone(tab, west) == "~~~~~~~"
  tab.finger_up()
  expect is_aiming(tab) and text_of(tab, "#tide") == "0 of 24"
  touch(tab, west)
  expect text_of(tab, "#tide") == "0 of 24"
  tab.finger_up()
  expect not is_aiming(tab) and text_of(tab, "#tide") == "1 of 24"
}

test "a second touch that slides away, or is interrupted, lays nothing" {
  tab = open_pool(eight_shapes.unplayed, device: phone)
  tap_site(tab, west)
  touch(tab, west)
  if each(true, false) {
    pixel = pixel_of(tab, site_middle(east))
    tab.finger_move(css("#pool"), pixel.x, pixel.y)
    tab.finger_up()
  } else {
    tab.cancel_touch()
  }

  expect is_aiming(tab) and text_of(tab, "#tide") == "0 of 24"
}

test "a tap only aims again after a tap elsewhere, an Undo or a new pool" {
  tab = open_pool(eight_shapes.unplayed, device: phone)
  for site in [west, Hex(0, 0), west, east, west] { tap_site(tab, site) }
  expect text_of(tab, "#tide") == "0 of 24"
  for site in [west, east] { tap_site(tab, site) }
  expect text_of(tab, "#tide") == "1 of 24"
  tab.tap("Undo")
  tap_site(tab, east)
  expect is_aiming(tab) and text_of(tab, "#tide") == "0 of 24"
  tab.tap("New pool")
  tab.tap(button_for(:cradle))
  tap_site(tab, east)
  expect is_aiming(tab) and text_of(tab, "#tide") == "0 of 24"
}
