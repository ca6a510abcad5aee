#!/usr/bin/env -S python3 -B
"""What real devices do, and Stet's test tabs can't."""
import unittest

from chromium import becomes_true, blank_tab

# What a browser does to a canvas after its graphics are reset, as by a driver's crash.
WIPE = """canvas => {
    canvas.getContext('2d').reset()
    canvas.dispatchEvent(new Event('contextrestored'))
}"""

# This finds the canvases that are never put on the page, too.
LIST_CANVASES = """
    const canvases = new Set()
    const getContext = HTMLCanvasElement.prototype.getContext
    HTMLCanvasElement.prototype.getContext = function (...options) {
        canvases.add(this)
        return getContext.apply(this, options)
    }
"""


class Devices(unittest.TestCase):
    def setUp(self):
        self.tab = self.enterContext(blank_tab())

    def use_pen(self, *steps):
        """Takes each step over the open site that's west of the middle one."""
        box = self.tab.evaluate("document.querySelector('#pool').getBoundingClientRect().toJSON()")
        x = box["x"] + box["width"] / 2 - 0.13 * min(box["width"], box["height"])
        y = box["y"] + box["height"] / 2
        for step in steps:
            tip = {} if step == "mouseMoved" else {"button": "left", "clickCount": 1}
            self.tab.send("Input.dispatchMouseEvent", type=step, x=x, y=y, pointerType="pen", **tip)
        self.tab.wait_for_frames()

    def expect_two_taps_to_lay(self, *tap):
        self.tab.open_pool()
        self.use_pen(*tap)
        self.assertEqual((self.tab.text("#tide"), self.tab.has("#pool.aiming")), ("0 of 24", True))
        self.use_pen(*tap)
        self.assertEqual((self.tab.text("#tide"), self.tab.has("#pool.aiming")), ("1 of 24", False))

    def test_a_pen_aims_with_its_first_tap_and_lays_with_its_second(self):
        self.expect_two_taps_to_lay("mousePressed", "mouseReleased")

    def test_so_does_a_pen_that_is_sensed_just_before_it_lands(self):
        self.expect_two_taps_to_lay("mouseMoved", "mousePressed", "mouseReleased")

    def test_each_kind_of_bare_click_lays_the_stone_that_is_aimed(self):
        self.tab.open_pool()
        kinds = ["Event", "MouseEvent", "PointerEvent"]
        clicks = ["click()"] + [f"dispatchEvent(new {it}('click', {{bubbles: true}}))" for it in kinds]
        for tides, click in enumerate(clicks):
            self.tab.evaluate(f"document.querySelector('#pool').{click}")
            self.tab.press("h")
            self.assertTrue(becomes_true(lambda: self.tab.has("#pool.aiming")))
            self.assertEqual(self.tab.text("#tide"), f"{tides} of 24")
            self.tab.evaluate(f"document.querySelector('#pool').{click}")
            self.tab.wait_for_frames()
            self.assertEqual(self.tab.text("#tide"), f"{tides + 1} of 24")

    def pictures(self):
        return self.tab.evaluate("[...document.querySelectorAll('canvas')].map(c => c.toDataURL())")

    def open_every_picture(self):
        self.tab.open_pool()
        self.tab.evaluate("document.querySelector('footer button:last-child').click()")
        self.assertTrue(becomes_true(lambda: self.tab.has(".shores canvas")))
        self.tab.wait_for_frames()

    def test_the_page_looks_the_same_whichever_canvas_the_browser_wipes(self):
        self.tab.run_before_each_page(LIST_CANVASES)
        self.open_every_picture()
        for index in range(self.tab.evaluate("canvases.size")):
            with self.subTest(canvas=index):
                self.open_every_picture()
                before = self.pictures()
                self.tab.evaluate(f"({WIPE})([...canvases][{index}])")
                self.tab.wait_for_frames()
                self.assertTrue(self.pictures() == before)

    def test_the_page_goes_on_while_the_pool_cannot_be_drawn_on(self):
        self.tab.open_pool()
        before = self.pictures()

        # Until its graphics are back, a pen ignores what it's told.
        self.tab.evaluate("""
            const pen = document.querySelector('#pool').getContext('2d')
            pen.reset()
            pen.translate = pen.scale = () => {}
        """)
        self.tab.wait_for_frames()
        self.tab.evaluate(f"delete pen.translate; delete pen.scale; ({WIPE})(pen.canvas)")
        self.tab.wait_for_frames()
        self.assertTrue(self.pictures() == before)


unittest.main()
