#!/usr/bin/env -S python3 -B
"""What the canvas shows, where Stet's test tabs can't read it a pixel at a time."""
import json
import unittest

from chromium import becomes_true, blank_tab, site_address

# This notes each text that's drawn, with its site and the size of its font on the screen.
LIST_TEXTS = """
    const texts = new Map()
    const fillText = CanvasRenderingContext2D.prototype.fillText
    CanvasRenderingContext2D.prototype.fillText = function (text, x, y) {
        const r = Math.round(y / 123), q = Math.round(x / 142 - r / 2)
        const scale = this.getTransform().a * this.canvas.clientWidth / this.canvas.width
        texts.set(`${q},${r}`, {text, size: this.font.match(/\\d+(?=px)/) * scale})
        fillText.call(this, text, x, y)
    }
"""


class Pictures(unittest.TestCase):
    def setUp(self):
        self.tab = self.enterContext(blank_tab())

    def open_cradle(self, moves):
        moves = [{"slot": slot, "turns": turns, "site": {"q": q, "r": r}} for slot, turns, q, r in moves]
        game = json.dumps({"shore": "cradle", "seed": 1, "moves": moves})
        source = f"localStorage.setItem('game', '{game}'); {LIST_TEXTS}"
        self.tab.send("Page.addScriptToEvaluateOnNewDocument", source=source)
        self.tab.visit(site_address())
        self.assertTrue(becomes_true(lambda: self.tab.evaluate("'pool' in window")))
        self.tab.wait_for_frames()

    def press(self, *keys):
        for key in keys:
            self.tab.send("Input.dispatchKeyEvent", type="keyDown", key=key)
            self.tab.wait_for_frames()

    def numbers(self):
        self.tab.evaluate("texts.clear()")
        self.tab.wait_for_frames()
        drawn = self.tab.evaluate("Object.fromEntries(texts)")
        for it in drawn.values():
            self.assertGreaterEqual(it["size"], 14)
        return {site: it["text"] for site, it in drawn.items()}

    def test_each_gain_is_written_on_its_site_large_enough_for_a_phone(self):
        self.tab.send(
            "Emulation.setDeviceMetricsOverride", width=360, height=640, deviceScaleFactor=2, mobile=True
        )
        self.open_cradle([])
        self.assertEqual(self.numbers(), {"-1,1": "+3", "1,1": "+4"})
        self.press("r", "r")
        self.assertEqual(self.numbers(), {"-1,1": "+4", "1,1": "−3"})
        self.press("m")
        self.assertEqual(self.numbers(), {})


unittest.main()
