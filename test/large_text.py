#!/usr/bin/env -S python3 -B
"""The layout when the browser's own font size is raised, which Stet's test tabs can't do."""
import json
import pathlib
import random
import unittest

from chromium import blank_tab
from games import CRADLE_106, LOSING, NEW_ISLANDS, THREE_TRIPLETS

LIST_FAULTS = pathlib.Path(__file__).with_name("layout_faults.js").read_text()

# The smallest windows, a laptop's, and some near where the layout changes.
WINDOWS = [
    (640, 360), (360, 640), (1366, 768), (1920, 1080), (639, 640), (640, 639), (800, 360), (801, 451),
    (801, 601), (801, 941), (800, 1000), (960, 360), (1200, 941),
]


def settings():
    """Each is a font size, a width and a height. Some are drawn at random."""
    chosen = [(font_size, *window) for font_size in [16, 18, 20, 24] for window in WINDOWS]
    rng = random.Random(1)
    for _ in range(15):
        chosen.append((rng.randint(16, 24), rng.randint(640, 1300), rng.randint(360, 1000)))
        chosen.append((rng.randint(16, 24), rng.randint(360, 800), rng.randint(640, 1000)))
    return chosen


class LargeText(unittest.TestCase):
    def setUp(self):
        self.tab = self.enterContext(blank_tab())

    def show(self, font_size, width, height):
        self.tab.send("Page.setFontSizes", fontSizes={"standard": font_size})
        self.tab.send(
            "Emulation.setDeviceMetricsOverride", width=width, height=height, deviceScaleFactor=1, mobile=False
        )

    def click_word(self, selector):
        """Clicks the middle of an element's last piece of text, wherever that's drawn."""
        box = self.tab.evaluate(f"""{{
            const element = document.querySelector({json.dumps(selector)}), word = new Range()
            element.scrollIntoView({{block: 'center'}})
            word.selectNode([...element.childNodes].findLast(it => it instanceof Text && it.length))
            word.getBoundingClientRect().toJSON()
        }}""")
        middle = {"x": box["x"] + box["width"] / 2, "y": box["y"] + box["height"] / 2}
        for step in ["mousePressed", "mouseReleased"]:
            self.tab.send("Input.dispatchMouseEvent", type=step, button="left", clickCount=1, **middle)
        self.tab.wait_for_frames()

    def test_a_click_on_the_word_marks_turns_them_off(self):
        for font_size in [20, 24]:
            for window in [(1366, 768), (640, 360), (360, 640)]:
                with self.subTest(font_size=font_size, window=window):
                    self.tab.store(game=CRADLE_106.saved(10))
                    self.tab.open_pool()
                    self.show(font_size, *window)
                    root_size = self.tab.evaluate("getComputedStyle(document.documentElement).fontSize")
                    self.assertEqual(root_size, f"{font_size}px")
                    self.click_word("footer label")
                    self.assertEqual(self.tab.text("dialog h2"), "")
                    self.assertEqual(self.tab.evaluate("localStorage.marks"), "false")

    def expect_no_faults(self, game, keys=(), presses=(), best='[["cradle",140],["islands",140]]'):
        self.tab.store(game=game, best=best)
        self.tab.open_pool()
        self.tab.press(*keys)
        for selector in presses:
            self.tab.evaluate(f"document.querySelector('{selector}').click()")
            self.tab.wait_for_frames()

        # Drawing the pool at every size would take most of the time.
        self.tab.evaluate("window.requestAnimationFrame = () => {}")
        faults = {}
        for has_touch_screen in [False, True]:
            self.tab.send("Emulation.setTouchEmulationEnabled", enabled=has_touch_screen)
            for setting in settings():
                self.show(*setting)
                for fault in self.tab.evaluate(LIST_FAULTS):
                    faults.setdefault(fault, (*setting, "touch" if has_touch_screen else "mouse"))
        self.assertFalse(faults)

    def test_a_game_with_a_stone_aimed_and_a_tide_shown(self):
        self.expect_no_faults(CRADLE_106.saved(10), keys="hf")

    def test_the_longest_names_and_a_tip(self):
        self.expect_no_faults(NEW_ISLANDS.saved(0), keys="h")

    def test_a_hand_of_three_triplets(self):
        self.expect_no_faults(THREE_TRIPLETS.saved(18))

    def test_the_alarm(self):
        self.expect_no_faults(LOSING.saved(8))

    def test_the_longest_message(self):
        self.expect_no_faults("x", best="x")

    def test_the_alarm_and_a_save_that_cannot_be_read(self):
        self.expect_no_faults(LOSING.saved(8), keys=["ArrowUp", "f"], best="x")

    def test_a_win_during_its_time_lapse(self):
        self.expect_no_faults(CRADLE_106.saved(24), presses=[".ending button:nth-child(2)"])

    def test_a_win(self):
        self.expect_no_faults(CRADLE_106.saved(24))

    def test_a_loss(self):
        self.expect_no_faults(LOSING.saved(10))

    def test_choosing_a_pool(self):
        self.expect_no_faults(CRADLE_106.saved(10), presses=["footer button:last-child"])

    def test_how_to_play(self):
        self.expect_no_faults(CRADLE_106.saved(10), presses=["footer button:first-child", "summary"])


unittest.main()
