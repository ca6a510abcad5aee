#!/usr/bin/env -S python3 -B
"""What the canvas shows, where Stet's test tabs can't read it a pixel at a time."""
import unittest

from chromium import blank_tab
from games import CRADLE_106, WINNING

# This notes each text that's drawn, with its site and the size of its font on the screen.
LIST_TEXTS = """
    const texts = new Map()
    const fillText = CanvasRenderingContext2D.prototype.fillText
    CanvasRenderingContext2D.prototype.fillText = function (text, x, y) {
        const r = Math.round(y / 123), q = Math.round(x / 142 - r / 2)
        const scale = this.getTransform().a * this.canvas.clientWidth / this.canvas.width
        texts.set(`${q},${r}`, {text, size: this.font.match(/\\d+(?=px)/) * scale})
        fillText.call(this, text, x, y)
    }
"""

# The most by which any color has changed since the last call, out of 255. It averages squares of
# nine pixels, since Chromium smooths a curve's edge a little differently when it's clipped.
DIFFERENCE = """() => {
    const now = pool.getContext('2d').getImageData(0, 0, pool.width, pool.height).data
    const before = window.lastPicture ?? now
    window.lastPicture = now
    const square = [0, 1, 2].flatMap(y => [0, 1, 2].map(x => 4 * (y * pool.width + x)))
    const change = i => square.reduce((sum, step) => sum + now[i + step] - before[i + step], 0) / 9
    return now.slice(0, -square[8]).reduce((most, _, i) => Math.max(most, Math.abs(change(i))), 0)
}"""


class Pictures(unittest.TestCase):
    def setUp(self):
        self.tab = self.enterContext(blank_tab())
        self.tab.run_before_each_page(LIST_TEXTS)

    def numbers(self):
        self.tab.evaluate("texts.clear()")
        self.tab.wait_for_frames()
        drawn = self.tab.evaluate("Object.fromEntries(texts)")
        for it in drawn.values():
            self.assertGreaterEqual(it["size"], 14)
        return {site: it["text"] for site, it in drawn.items()}

    def test_each_gain_is_written_on_its_site_large_enough_for_a_phone(self):
        self.tab.send(
            "Emulation.setDeviceMetricsOverride", width=360, height=640, deviceScaleFactor=2, mobile=True
        )
        self.tab.store(game=WINNING.saved(0))
        self.tab.open_pool()
        self.assertEqual(self.numbers(), {"-1,1": "+3", "1,1": "+4"})
        self.tab.press("r", "r")
        self.assertEqual(self.numbers(), {"-1,1": "+4", "1,1": "−3"})
        self.tab.press("m")
        self.assertEqual(self.numbers(), {})

    def test_the_triplets_have_the_same_numbers_after_two_turns(self):
        self.tab.store(game=CRADLE_106.saved(0))
        self.tab.open_pool()
        unturned = {"0,-1": "+2", "1,-1": "+5", "-1,1": "+7", "1,1": "+10", "0,2": "+1"}
        turned = {"1,-1": "+1", "-1,1": "+8", "1,1": "−2", "-1,2": "−1", "0,2": "+1"}
        self.assertEqual(self.numbers(), unturned)
        self.tab.press("r")
        self.assertEqual(self.numbers(), turned)
        self.tab.press("r")
        self.assertEqual(self.numbers(), unturned)

    def test_a_tide_ahead_that_is_redrawn_in_parts_looks_as_it_does_when_drawn_afresh(self):
        # This is the largest pool that still has eight tides ahead.
        self.tab.store(game=WINNING.saved(16))
        self.tab.open_pool()
        self.tab.press(*"fffffff")
        arrows = ["ArrowDown", "ArrowDown", "ArrowRight", "ArrowRight", "ArrowUp", "ArrowUp", "ArrowLeft"]
        for key in ["f", "h", "r", "2", *arrows]:
            with self.subTest(key=key):
                self.tab.press(key)
                self.tab.evaluate(f"({DIFFERENCE})()")

                # The page draws everything again once its canvas has been wiped.
                self.tab.evaluate("pool.getContext('2d').reset()")
                self.tab.wait_for_frames()
                self.assertLess(self.tab.evaluate(f"({DIFFERENCE})()"), 25)


unittest.main()
