#!/usr/bin/env python3
"""Drags on the built site with the right mouse button, which page tests can't hold down."""
import unittest

from chromium import BrowserTest

USUAL_DIALS = [110, 560, 0, 0, 20]


class Dragging(BrowserTest):
    def drag(self, selector, button):
        box = self.js(f"box('{selector}').toJSON()")
        x, y = box["x"] + box["width"] / 2, box["y"] + box["height"] / 2
        for kind, way in [("mousePressed", 0), ("mouseMoved", 15), ("mouseMoved", 30), ("mouseReleased", 30)]:
            self.send("Input.dispatchMouseEvent", type=kind, x=x - way, y=y - way, button=button, clickCount=1)
        self.js("settle()")

    def test_only_the_left_button_drags_the_knob_and_the_globe(self):
        self.resize(1280, 800)
        for selector in [".knob", ".globe"]:
            self.drag(selector, "right")
            self.assertEqual(self.dials(), USUAL_DIALS)
        for selector in [".knob", ".globe"]:
            before = self.dials()
            self.drag(selector, "left")
            self.assertNotEqual(self.dials(), before)


unittest.main()
