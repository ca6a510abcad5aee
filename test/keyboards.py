#!/usr/bin/env -S python3 -B
"""Keyboards other than the US one. Stet's test tabs can't give a key's place apart from what it types."""
import unittest

from chromium import ALT, CTRL, META, SHIFT, blank_tab
from games import CRADLE_106


class Keyboards(unittest.TestCase):
    def setUp(self):
        self.tab = self.enterContext(blank_tab())
        self.tab.store(game=CRADLE_106.saved(10))
        self.tab.open_pool()

    def after(self, place, typed, modifiers=0, read="#score, #tide"):
        self.tab.press(typed, code=place, modifiers=modifiers)
        return self.tab.text(read)

    def has_marks(self):
        return self.tab.evaluate("document.querySelector('footer input').checked")

    def test_the_u_key_undoes_and_redoes_in_russian_and_greek(self):
        self.assertEqual(self.after("KeyU", "г"), "29 | 9 of 24")
        self.assertEqual(self.after("KeyU", "Г", SHIFT), "32 | 10 of 24")
        self.assertEqual(self.after("KeyU", "г", CTRL), "32 | 10 of 24")
        self.assertEqual(self.after("KeyU", "θ"), "29 | 9 of 24")

    def test_in_french_a_number_needs_no_shift_and_m_is_where_it_is_typed(self):
        self.assertEqual(self.after("Digit2", "é", read=".stones [aria-pressed=true]"), "Neck")
        self.after("Semicolon", "m")
        self.assertFalse(self.has_marks())
        self.after("KeyM", ",")
        self.assertFalse(self.has_marks())

    def test_dvorak_undoes_with_the_key_in_the_place_of_f(self):
        self.assertEqual(self.after("KeyF", "u", read="#shown-tide, #tide"), "Showing now | 9 of 24")

    def test_the_browser_is_kept_from_just_the_keys_that_the_page_takes(self):
        self.tab.evaluate("addEventListener('keydown', event => window.last = event)")
        for place, typed, modifiers, is_taken in [
            ("KeyR", "к", 0, True), ("ArrowDown", "ArrowDown", 0, True), ("KeyQ", "й", 0, False),
            ("KeyF", "а", CTRL, False), ("Digit2", "é", ALT, False), ("KeyH", "р", META, False),
        ]:
            self.after(place, typed, modifiers)
            self.assertEqual(self.tab.evaluate("last.defaultPrevented"), is_taken, place)


unittest.main()
