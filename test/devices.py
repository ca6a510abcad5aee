#!/usr/bin/env -S python3 -B
"""What real devices do, and Stet's test tabs can't."""
import unittest

from chromium import becomes_true, blank_tab, site_address

# What a browser does to a canvas after its graphics are reset, as by a driver's crash.
WIPE = """canvas => {
    canvas.getContext('2d').reset()
    canvas.dispatchEvent(new Event('contextrestored'))
}"""


class Devices(unittest.TestCase):
    def setUp(self):
        self.tab = self.enterContext(blank_tab())

    def open_pool(self):
        self.tab.visit(site_address())
        self.assertTrue(becomes_true(lambda: self.has("#pool")))
        self.tab.wait_for_frames()

    def has(self, selector):
        return self.tab.evaluate(f"document.querySelector('{selector}') != null")

    def tide(self):
        return self.tab.evaluate("document.querySelector('#tide').textContent")

    def use_pen(self, *steps):
        """Takes each step over the open site that's west of the middle one."""
        box = self.tab.evaluate("document.querySelector('#pool').getBoundingClientRect().toJSON()")
        x = box["x"] + box["width"] / 2 - 0.13 * min(box["width"], box["height"])
        y = box["y"] + box["height"] / 2
        for step in steps:
            tip = {} if step == "mouseMoved" else {"button": "left", "clickCount": 1}
            self.tab.send("Input.dispatchMouseEvent", type=step, x=x, y=y, pointerType="pen", **tip)
        self.tab.wait_for_frames()

    def expect_two_taps_to_lay(self, *tap):
        self.open_pool()
        self.use_pen(*tap)
        self.assertEqual((self.tide(), self.has("#pool.aiming")), ("0 of 24", True))
        self.use_pen(*tap)
        self.assertEqual((self.tide(), self.has("#pool.aiming")), ("1 of 24", False))

    def test_a_pen_aims_with_its_first_tap_and_lays_with_its_second(self):
        self.expect_two_taps_to_lay("mousePressed", "mouseReleased")

    def test_so_does_a_pen_that_is_sensed_just_before_it_lands(self):
        self.expect_two_taps_to_lay("mouseMoved", "mousePressed", "mouseReleased")

    def pictures(self):
        return self.tab.evaluate("[...document.querySelectorAll('canvas')].map(c => c.toDataURL())")

    def test_the_pool_comes_back_after_the_browser_wipes_it(self):
        self.open_pool()
        before = self.pictures()
        self.tab.evaluate(f"({WIPE})(document.querySelector('#pool'))")
        self.tab.wait_for_frames()
        self.assertTrue(self.pictures() == before)


unittest.main()
