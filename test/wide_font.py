#!/usr/bin/env python3
"""Measures the built site's top row in two fonts, since page tests can't choose one."""
import json
import pathlib
import unittest

from chromium import BrowserTest

FINISHED_ALBUM = pathlib.Path("site/src/rules/finished-album.json").read_text()

# How wide each sets "How to play" at 16 pixels, which shows that it's installed.
FONTS = {"Liberation Serif": 79, "DejaVu Serif": 97}

PROBE = """
window.useFont = font => {
  document.documentElement.style.setProperty("--font-sans", `"${font}"`);
  const pen = Object.assign(new OffscreenCanvas(1, 1).getContext("2d"), {font: `16px "${font}"`});
  return pen.measureText("How to play").width;
};

// What's wrong with the row of the stars, Album, How to play and the sound switch.
window.faults = width => {
  const row = [...document.querySelectorAll(".tally, header button")];
  const boxes = row.map(it => it.getBoundingClientRect());
  const middles = boxes.map(it => it.top + it.height / 2);
  const [header, title] = [box("header"), box("h1")];
  return Object.entries({
    "has lost a part": boxes.length != 4 || boxes.some(it => it.width == 0),
    "wraps": Math.max(...middles) - Math.min(...middles) > 1,
    "overlaps": boxes.some(a => [title, ...boxes].some(b => a != b && overlap(a, b))),
    "spills": [...row, document.querySelector("h1")].some(it => it.scrollWidth > it.clientWidth + 1)
      || title.top < header.top || title.bottom > header.bottom,
    "scrolls sideways": document.documentElement.scrollWidth > width,
  }).filter(([_, isSo]) => isSo).map(([fault]) => fault);
};
"""


class TopRow(BrowserTest):
    probe = PROBE

    def assert_one_row(self, sizes):
        for album, stars in [("{}", 0), (FINISHED_ALBUM, 36)]:
            self.js(f"localStorage.album = {json.dumps(album)}")
            self.load()
            self.assertEqual(self.texts(".tally"), [f"{stars} of 36 stars"])
            for font, measure in FONTS.items():
                with self.subTest(font=font, stars=stars):
                    self.assertAlmostEqual(self.js(f"useFont('{font}')"), measure, delta=2)
                    self.assertEqual(self.faults_at(sizes), {})

    def faults_at(self, sizes):
        found = {}
        for width, height in sizes:
            self.resize(width, height, is_phone=True)
            for fault in self.js(f"faults({width})"):
                found.setdefault(f"{fault} at {height} high", []).append(width)
        return found

    def test_it_is_one_row_on_common_phones(self):
        self.assert_one_row([(360, 640), (375, 667), (390, 800), (412, 800)])

    def test_it_is_one_row_at_every_width_upright_or_sideways(self):
        # From 760 up there's room to spare, and no style of the row changes.
        widths = [*range(360, 760), 900, 1280]
        self.assert_one_row([(width, height) for height in [375, 800] for width in widths])


unittest.main()
