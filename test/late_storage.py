#!/usr/bin/env python3
"""Plays the built site with storage that doesn't answer, which page tests can't imitate."""
import json
import time
import unittest

from chromium import DIALS, BrowserTest

NOTICE = "Your album hasn’t loaded. New throws aren’t saved yet."

PROBE = """
// While storage is stalled, the page doesn't hear that its database has opened.
let fault = sessionStorage.fault;
const unheard = [], open = IDBFactory.prototype.open;
IDBFactory.prototype.open = function (...args) {
  if (fault == "refused") throw new DOMException("Storage is turned off.", "SecurityError");
  const request = open.apply(this, args);
  request.addEventListener("success", event => {
    if (fault == "stalled") event.stopImmediatePropagation(), unheard.push(request);
  });
  return request;
};

window.answer = () => {
  fault = "";
  for (const request of unheard.splice(0)) request.dispatchEvent(new Event("success"));
};

window.asksBeforeLeaving = () => !dispatchEvent(new Event("beforeunload", {cancelable: true}));

// Everything that the page has said of its album, however briefly: the stars, and whether the
// notice was with them.
window.said = [];
new MutationObserver(() => {
  const tally = document.querySelector(".tally");
  const now = tally && [tally.textContent, !!document.querySelector("main .unloaded")];
  if (now && `${now}` != `${said.at(-1)}`) said.push(now);
}).observe(document, {subtree: true, childList: true, characterData: true});
"""


class StorageTest(BrowserTest):
    probe = PROBE

    def launch(self, **dials):
        for label, value in dials.items():
            self.set_dial(label, value)
        self.click("Throw")

    def throw(self, **dials):
        self.launch(**dials)
        self.click("Skip ahead")

    def reload(self, fault=""):
        self.wait_until("!asksBeforeLeaving()")
        self.js(f"sessionStorage.fault = '{fault}'")
        self.load()

    def answer(self):
        self.js("answer()")
        self.wait_until("!document.querySelector('.unloaded')")

    def sitting(self):
        return self.texts(".caption"), self.dials(), self.texts(".seal text")


class FirstVisit(StorageTest):
    def test_of_the_throws_that_waited_for_storage_the_earliest_best_is_kept(self):
        self.reload("stalled")
        for spin in [-35, -37, 20]:
            self.throw(Spin=spin)
        self.assertEqual(self.texts(".tally"), ["? of 36 stars"])
        self.click("Album")
        self.assertEqual(self.texts(".standing"), ["89%"] + ["Not loaded"] * 11)
        self.click("Close")
        self.answer()
        self.assertEqual((self.texts(".tally"), self.dials()[-1]), (["2 of 36 stars"], 20))
        self.assertEqual(self.texts(".cuttings li span"), ["34%", "89%", "89%"])
        self.reload()
        self.choose("The High Kick")
        self.assertEqual(self.dials()[-1], -35)

    def test_an_earlier_releases_album_picks_the_first_profile_only_once_storage_has_answered(self):
        album = {"bests": {"The High Kick": {"throw": {"spin": -35}, "score": 89}}}
        self.js(f"localStorage.album = JSON.stringify({json.dumps(album)})")
        self.reload("stalled")
        self.assertEqual(self.sitting(), (["The High Kick"], [110, 560, 0, 0, -35], ["89%"]))
        self.reload("refused")
        self.assertEqual(self.sitting(), (["The Last Drop"], [110, 560, 0, 0, 20], []))


class SixStars(StorageTest):
    """Starts each test with six stars saved."""

    def setUp(self):
        super().setUp()
        self.throw(Spin=-36)
        self.choose("The Last Drop")
        self.throw(Spin=53)


class Stalled(SixStars):
    def test_an_ordinary_visit_never_shows_the_notice(self):
        self.reload()
        time.sleep(2.5)
        self.assertEqual(self.js("said"), [["6 of 36 stars", False]])

    def test_the_notice_stays_and_is_in_the_album_too(self):
        self.reload("stalled")
        self.assertEqual(self.texts(".caption"), ["The High Kick"])
        self.assertEqual(self.texts(".unloaded"), [NOTICE])
        time.sleep(15)
        self.click("Album")
        self.assertEqual(self.texts("main .unloaded, dialog .unloaded"), [NOTICE, NOTICE])

    def assert_in_sight(self, selectors):
        self.assertEqual(self.js(f"""{json.dumps(selectors)}.filter((selector, _, all) => {{
          const it = box(selector);
          return it.top < 0 || it.left < 0 || it.bottom > innerHeight || it.right > innerWidth
            || it.height == 0 || all.some(other => other != selector && overlap(it, box(other)));
        }})"""), [])

    def test_the_notice_is_on_the_first_screen_and_covers_nothing(self):
        self.reload("stalled")
        self.assertEqual(self.texts(".unloaded"), [NOTICE])
        dials = [f"input[aria-label={label}]" for label in DIALS]
        for size in [(1280, 800, False), (390, 800, True), (667, 375, True)]:
            self.resize(*size)
            self.assert_in_sight([".unloaded", ".glare", ".profile", "#throw", *dials])
            self.click("Album")
            self.assert_in_sight(["dialog .unloaded", "dialog h2"])
            self.click("Close")

    def test_a_late_answer_keeps_the_old_throws_and_the_new(self):
        self.reload("stalled")
        self.choose("The Anteater")
        self.throw(Swing=90, Spin=42)
        anteater = (["The Anteater"], [110, 560, 90, 0, 42], ["100%"])
        self.assertEqual((self.sitting(), self.texts(".unloaded")), (anteater, [NOTICE]))
        self.assertTrue(self.js("asksBeforeLeaving()"))
        self.answer()
        self.assertEqual((self.sitting(), self.texts(".tally")), (anteater, ["9 of 36 stars"]))
        self.reload()
        self.assertEqual(self.texts(".tally"), ["9 of 36 stars"])


class Truthful(SixStars):
    """However storage fails, and whenever it answers, the page has the whole album or says not."""

    def assert_said(self, *totals):
        """It had the notice and no total, and then just these totals and no notice."""
        counted = [[f"{total} of 36 stars", False] for total in totals]
        self.assertEqual(self.js("said"), [["? of 36 stars", True], *counted])

    def test_no_profile_is_called_untried_until_the_album_has_loaded(self):
        for fault in ["stalled", "refused"]:
            with self.subTest(fault):
                self.reload(fault)
                self.click("Album")
                self.assertEqual(self.texts(".standing"), ["Not loaded"] * 12)
                self.assertEqual(self.texts("dialog .unloaded"), [NOTICE])
                self.assert_said()

    def test_a_throw_is_scored_and_shown_while_storage_is_refused(self):
        self.reload("refused")
        self.throw(Spin=-35)
        self.click("Album")
        self.assertEqual(self.texts(".standing"), ["89%"] + ["Not loaded"] * 11)
        self.assert_said()

    def test_an_answer_at_any_point_shows_the_old_stars_at_once_and_a_throws_when_it_is_scored(self):
        # Each round matches one more profile. Storage answers after the clicks that come first.
        rounds = [
            ("The Anteater", dict(Swing=90, Spin=42), [], ["Throw", "Skip ahead"]),
            ("The Mouse’s View", dict(Swing=90, Spin=24), ["Throw"], ["Skip ahead"]),
            ("The Cold Shoulder", dict(Tilt=90, Spin=45), ["Throw", "Pause", "Album"], ["Close", "Skip ahead"]),
        ]
        for done, (title, dials, before, after) in enumerate(rounds):
            with self.subTest(before):
                self.reload("stalled")
                self.js("window.requestAnimationFrame = () => 0")  # A throw stays where it is.
                self.choose(title)
                for label, value in dials.items():
                    self.set_dial(label, value)
                for label in before:
                    self.click(label)
                self.answer()
                for label in after:
                    self.click(label)
                self.assert_said(6 + 3 * done, 9 + 3 * done)
        self.reload()
        self.assertEqual(self.texts(".tally"), ["15 of 36 stars"])

    def test_a_throw_that_ties_with_one_that_has_yet_to_load_does_not_replace_it(self):
        self.choose("The Anteater")
        self.throw(Swing=90, Spin=20)
        earlier = self.sitting()
        self.reload("stalled")
        self.choose("The Anteater")
        self.throw(Swing=-90, Spin=-20)
        self.assertEqual(self.texts(".seal text"), earlier[2])
        self.answer()
        self.reload()
        self.assertEqual(self.sitting(), earlier)


unittest.main()
