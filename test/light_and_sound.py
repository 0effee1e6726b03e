#!/usr/bin/env python3
"""Plays the built site in Chromium, to check what page tests can't: how it looks and sounds."""
import unittest

from chromium import BrowserTest

FRAME_MS = 80
THROW_MS = 5000

# In levels of gray. A flash lifts the room by about 40, and all that moves in it by under 4.
FLASH_RISE = 6

# The test deals out the frames, and moves the style sheets' animations along with them, so that a
# slow machine sees the same ones as a fast one.
PROBE = """
const waiting = new Map();
let now = 0, lastId = 0;
window.requestAnimationFrame = call => (waiting.set(++lastId, call), lastId);
window.cancelAnimationFrame = id => waiting.delete(id);
window.nextFrame = ms => {
  now += ms;
  for (const animation of document.getAnimations()) animation.currentTime += ms;
  const calls = [...waiting.values()];
  waiting.clear();
  for (const call of calls) call(now);
  return settle();
};

// The room's average gray in a picture of the window, from 0 to 255.
window.roomBrightness = async jpeg => {
  const file = new Blob([Uint8Array.from(atob(jpeg), it => it.charCodeAt())]);
  const {x, y, width, height} = document.querySelector(".room").getBoundingClientRect();
  const pen = new OffscreenCanvas(width, height).getContext("2d");
  pen.drawImage(await createImageBitmap(file), -x, -y);
  const colors = pen.getImageData(0, 0, width, height).data.filter((_, i) => i % 4 < 3);
  return colors.reduce((sum, color) => sum + color, 0) / colors.length;
};

// For each of 200 points round the shadow's edge, how far the gray varies within 3 pixels of it in
// a picture of the window, and whether the object is in front of it there.
window.edgeContrasts = async png => {
  const file = new Blob([Uint8Array.from(atob(png), it => it.charCodeAt())]);
  const pen = new OffscreenCanvas(innerWidth, innerHeight).getContext("2d");
  pen.drawImage(await createImageBitmap(file), 0, 0);
  const edge = document.querySelector(".edge path");
  const faces = [...document.querySelectorAll(".object path")];
  return Array.from({length: 200}, (_, i) => {
    const {x, y} = edge.getPointAtLength(edge.getTotalLength() * i / 200);
    const at = new DOMPoint(x, y).matrixTransform(edge.getScreenCTM());
    const colors = pen.getImageData(Math.round(at.x) - 3, Math.round(at.y) - 3, 6, 6).data;
    const grays = Array.from({length: 36}, (_, n) => (colors[4 * n] + colors[4 * n + 1] + colors[4 * n + 2]) / 3);
    const isBehind = faces.some(it => it.isPointInFill(at.matrixTransform(it.getScreenCTM().inverse())));
    return [Math.max(...grays) - Math.min(...grays), isBehind];
  });
};

window.tones = 0;
const start = AudioScheduledSourceNode.prototype.start;
AudioScheduledSourceNode.prototype.start = function (...when) {
  tones += 1;
  return start.apply(this, when);
};
"""


class PageTest(BrowserTest):
    probe = PROBE

    def load(self):
        super().load()
        self.send("Animation.setPlaybackRate", playbackRate=0)

    def play(self, ms):
        for _ in range(ms // FRAME_MS):
            self.js(f"nextFrame({FRAME_MS})")

    def room_brightness(self):
        picture = self.send("Page.captureScreenshot", format="jpeg")["data"]
        return self.js(f"roomBrightness('{picture}')")

    def flashes_after(self, label, ms):
        """Clicks a control, and counts the times that the room then begins to brighten."""
        dimmest = last = self.room_brightness()
        self.click(label)
        flashes, is_rising = 0, False
        for _ in range(ms // FRAME_MS):
            level = self.room_brightness()
            if level < last:
                dimmest, is_rising = level, False
            elif level > dimmest + FLASH_RISE and not is_rising:
                flashes, is_rising = flashes + 1, True
            last = level
            self.play(FRAME_MS)
        return flashes

    def take_tones(self):
        """How many tones have started since the last time. A chord's notes come by the real clock."""
        return self.js("new Promise(done => setTimeout(() => (done(tones), tones = 0), 500))")


class Sound(PageTest):
    def tones_for_each_kind_of_throw(self):
        counts = []
        for height, is_skipped in [(110, False), (110, True), (260, False)]:
            self.set_dial("Height", height)
            self.click("Throw")
            self.click("Skip ahead") if is_skipped else self.play(THROW_MS)
            counts.append(self.take_tones())
        return counts

    def test_throws_sound_only_while_the_sound_is_on(self):
        self.assertNotIn(0, self.tones_for_each_kind_of_throw())
        self.click("Sound")
        self.assertEqual(self.tones_for_each_kind_of_throw(), [0, 0, 0])
        self.load()
        self.assertEqual(self.tones_for_each_kind_of_throw(), [0, 0, 0])
        self.click("Sound")
        self.assertNotIn(0, self.tones_for_each_kind_of_throw())

    def test_turning_the_sound_off_silences_the_rest_of_a_throw(self):
        self.click("Throw")
        self.play(400)
        self.assertEqual(self.take_tones(), 1)
        self.click("Sound")
        self.play(THROW_MS)
        self.assertEqual(self.take_tones(), 0)
        self.assertTrue(self.js("!!control('Go back to cutout 1, 34%')"))


class Light(PageTest):
    def test_a_watched_throw_brightens_the_room_once(self):
        self.assertEqual(self.flashes_after("Throw", THROW_MS), 1)
        self.assertTrue(self.js("!!control('Go back to cutout 1, 34%')"))

    def test_skipping_ahead_brightens_it_no_more(self):
        self.assertEqual(self.flashes_after("Throw", 1600), 1)
        self.assertEqual(self.flashes_after("Skip ahead", 600), 0)

    def test_a_miss_never_brightens_it(self):
        self.set_dial("Height", 260)
        self.assertEqual(self.flashes_after("Throw", THROW_MS), 0)

    def test_the_shadows_edge_stands_out_all_the_way_round_while_the_flash_holds(self):
        self.resize(1280, 800)
        self.set_dial("Spin", -33)
        self.click("Throw")
        self.play(1280)
        for _ in range(2):
            picture = self.send("Page.captureScreenshot")["data"]
            points = self.js(f"edgeContrasts('{picture}')")
            self.assertGreater(sum(is_behind for _, is_behind in points), 30)
            self.assertGreater(min(contrast for contrast, _ in points), 170)
            self.play(320)


class Pausing(PageTest):
    def test_stepping_over_the_beam_flashes_and_sounds_just_the_first_time(self):
        self.click("Throw")
        self.click("Pause")
        self.take_tones()
        for _ in range(9):
            self.click("Forward")
        self.play(400)
        self.assertEqual(self.take_tones(), 0)
        self.assertEqual(self.flashes_after("Forward", 1200), 1)
        self.assertEqual(self.take_tones(), 1)
        self.wait_until("!document.querySelector('.flash')")
        for label in ["Back", "Forward", "Back", "Go on"]:
            self.assertEqual(self.flashes_after(label, 400), 0)
            self.assertEqual(self.take_tones(), 0)


class Study(PageTest):
    def test_studying_is_silent(self):
        self.click("Throw")
        self.click("Skip ahead")
        self.assertNotEqual(self.take_tones(), 0)
        for closer in ["Close", "Use this spin"]:
            self.click("Study the tumble")
            for spin in [-120, -36, 20, 120]:
                self.set_dial("Trial spin", spin)
                self.play(FRAME_MS)
            self.click("Increase trial spin")
            self.click(closer)
            self.play(400)
            self.assertEqual(self.take_tones(), 0)


class Opening(PageTest):
    def assert_silent_cutout(self):
        self.assertEqual(self.js("document.querySelectorAll('.cutout').length"), 1)
        self.play(1000)
        self.assertEqual(self.take_tones(), 0)

    def test_a_profile_opens_without_a_sound(self):
        self.click("Throw")
        self.click("Skip ahead")
        self.take_tones()
        self.load()
        self.assert_silent_cutout()

        # It's opened after a throw at another profile, and then in the middle of one.
        for ms in [THROW_MS, 400]:
            self.choose("The Llama")
            self.click("Throw")
            self.play(ms)
            self.assertNotEqual(self.take_tones(), 0)
            self.choose("The High Kick")
            self.assert_silent_cutout()


unittest.main()
