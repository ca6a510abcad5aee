#!/usr/bin/env -S python3 -B
"""This page beside a real one from before the Triplets, which it builds from git's history.

Run it from the project's top. The gate doesn't, since a checkout may have no history.
"""
import os
import shutil
import subprocess
import sys
import tempfile
import unittest

sys.path.append("test")
from chromium import SHIFT, Tab, becomes_true, blank_tab
from games import CRADLE_106

BEFORE_THE_TRIPLETS = "d1f157e"


def setUpModule():
    older = unittest.enterModuleContext(tempfile.TemporaryDirectory())
    subprocess.run(f"git archive {BEFORE_THE_TRIPLETS} | tar -x -C {older}", shell=True, check=True)
    for project in [older, "."]:
        subprocess.run(["stet", "build", "--dev"], cwd=project, check=True, capture_output=True)

    # Only pages of one site share their storage.
    site = os.environ["SITE"] = f"{older}/site/tmp/site"
    os.rename(f"{site}/index.html", f"{site}/older.html")
    shutil.copytree("site/tmp/site", site, dirs_exist_ok=True)


def press_in_front(tab, *keys):
    tab.send("Page.bringToFront")
    for key in keys:
        tab.press(key, modifiers=SHIFT if key == "U" else 0)


class OlderPage(unittest.TestCase):
    def setUp(self):
        self.newer = self.enterContext(blank_tab())

        # The older page starts with these moves in sight, and has to give them up once they're hidden.
        self.newer.store(game=CRADLE_106.saved_before_hiding(9, waiting=15))
        self.newer.open_pool()
        self.older = Tab(self.newer.browser)
        self.older.open_pool("older.html")
        press_in_front(self.newer, "U")

    def reloaded(self, selector):
        press_in_front(self.newer)
        self.newer.open_pool()
        return self.newer.text(selector)

    def undo_and_redo_in_the_older_page(self):
        becomes_true(lambda: self.older.text("#tide") == "0 of 24", seconds=2)
        for key in ["u", "U"]:
            press_in_front(self.older, key)
            self.assertEqual(self.older.text("#score, #tide"), "0 | 0 of 24")

    def test_its_undo_and_redo_leave_a_game_of_nine_shapes_and_the_best_score_alone(self):
        self.undo_and_redo_in_the_older_page()
        self.assertEqual(
            self.reloaded("#score, #tide, .stones button, .cover").replace(" of the patches", ""),
            "32 | 10 of 24 | Knuckle | Neck | Slab | 15 | 19 | 31",
        )
        press_in_front(self.newer, *"U" * 14)
        self.undo_and_redo_in_the_older_page()
        self.assertEqual(
            self.reloaded("#shore, #score, .cover").replace(" of the patches", ""),
            "The Cradle · best 106 | 106 | 46 | 62 | 33",
        )

    def test_a_stone_that_is_laid_there_replaces_the_game(self):
        self.undo_and_redo_in_the_older_page()
        press_in_front(self.older, "h", "Enter")
        shown = self.older.text("#score, #tide, .stones button")
        self.assertIn("| 1 of 24 |", shown)
        self.assertEqual(self.reloaded("#score, #tide, .stones button"), shown)


unittest.main()
