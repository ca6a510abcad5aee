#!/usr/bin/env -S python3 -B
"""The layout when the browser's own font size is raised, which Stet's test tabs can't do."""
import json
import unittest

from chromium import blank_tab
from games import cradle_106


class LargeText(unittest.TestCase):
    def setUp(self):
        self.tab = self.enterContext(blank_tab())

    def show(self, font_size, width, height):
        self.tab.send("Page.setFontSizes", fontSizes={"standard": font_size})
        self.tab.send(
            "Emulation.setDeviceMetricsOverride", width=width, height=height, deviceScaleFactor=1, mobile=False
        )

    def click_word(self, selector):
        """Clicks the middle of an element's last piece of text, wherever that's drawn."""
        box = self.tab.evaluate(f"""{{
            const element = document.querySelector({json.dumps(selector)}), word = new Range()
            element.scrollIntoView({{block: 'center'}})
            word.selectNode([...element.childNodes].findLast(it => it instanceof Text && it.length))
            word.getBoundingClientRect().toJSON()
        }}""")
        middle = {"x": box["x"] + box["width"] / 2, "y": box["y"] + box["height"] / 2}
        for step in ["mousePressed", "mouseReleased"]:
            self.tab.send("Input.dispatchMouseEvent", type=step, button="left", clickCount=1, **middle)
        self.tab.wait_for_frames()

    def test_a_click_on_the_word_marks_turns_them_off(self):
        for font_size in [20, 24]:
            for window in [(1366, 768), (640, 360), (360, 640)]:
                with self.subTest(font_size=font_size, window=window):
                    self.tab.store(game=cradle_106(10))
                    self.tab.open_pool()
                    self.show(font_size, *window)
                    self.click_word("footer label")
                    self.assertEqual(self.tab.text("dialog h2"), "")
                    self.assertEqual(self.tab.evaluate("localStorage.marks"), "false")


unittest.main()
