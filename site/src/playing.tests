// Steps that the page's tests share.
import json
import test_tabs { BrowserTab, css, open_blank_tab, open_tab, wait }
import ./rules/albums { Attempt, Best }
import ./rules/dials { Dial }
import ./rules/geometry { Point, xy }
import ./rules/silhouettes { Percent }
import ./rules/throws { Throw }

// What dial_values gives for a profile that has no best throw.
pub const usual_dials = "110 560 0 0 20"

// An earlier release's album, with the cutter's own throw for all twelve profiles.
pub const finished_album: Str = embed "rules/finished-album.json"

// With the sound off, a test can stay in the simulated browser, which is much quicker.
pub fn open_quietly() -> BrowserTab {
  tab = open_tab("/")
  tab.store(:local, "sound", "false")
  tab
}

pub fn open_phone(width: Int, height: Int) -> BrowserTab {
  tab = open_blank_tab()
  tab.add_touch_screen()
  tab.resize(width, height)
  tab.visit("/")
  tab
}

pub fn set_dials(tab: BrowserTab, throw: Throw) {
  for dial in Dial.all { tab.type(dial.label, "{dial.reading(throw)}") }
}

pub fn throw_and_skip(tab: BrowserTab) {
  tab.click("Throw")
  tab.click("Skip ahead")
}

pub fn throw_with_spin(tab: BrowserTab, spin: Int) {
  tab.type("Spin", "{spin}")
  throw_and_skip(tab)
}

pub fn choose(tab: BrowserTab, title: Str) {
  tab.click("Album")
  tab.click(css(".title", text: title))
}

pub fn invite_a_stranger(tab: BrowserTab) {
  tab.click("Album")
  tab.click("Invite a stranger")
}

pub fn copy_the_cutter(tab: BrowserTab) {
  tab.click("Show me the pose")
  tab.click("Copy the arc and axis")
  tab.click("Copy the whole throw")
}

// Saves a throw as another tab would, or a release that scored it differently.
pub fn store_attempt(tab: BrowserTab, title: Str, throw: Throw, score: Percent) {
  attempt = Attempt { title, best: Best { throw, score } }
  tab.store_file("attempts/{attempt.key()}", json.encode(attempt).bytes)
}

pub fn hold_key(tab: BrowserTab, key: Str, repeats: Int = 1) {
  tab.key_down(key)
  for _ in 0..repeats { tab.key_repeat(key) }
  tab.key_up(key)
}

// Both taps land on the spot where a control is now, whatever the first one puts there.
pub fn double_tap(tab: BrowserTab, target: Str, gap: Duration = 0ms) {
  box = tab.bounding_box(target)
  double_tap_at(tab, xy(box.x + box.width / 2.0, box.y + box.height / 2.0), gap: gap)
}

// Taps a spot in the window, and then the one that the finger has drifted to.
pub fn double_tap_at(tab: BrowserTab, spot: Point, drift: Point = xy(0, 0), gap: Duration = 0ms) {
  for at in [spot, spot + drift] {
    top_layer = css(if tab.count(css("dialog")) > 0 { "dialog" } else { "html" })
    box = tab.bounding_box(top_layer)
    tab.finger_down(top_layer, at.x - box.x, at.y - box.y)
    tab.finger_up()
    wait(gap)
  }
}

// Height, Reach, Swing, Tilt and Spin.
pub fn dial_values(tab: BrowserTab) -> Text {
  Dial.all.map(dial => tab.value(dial.label)).join(" ")
}

// The scores in Your cutouts, newest first.
pub fn cuttings(tab: BrowserTab) -> List<Text> { tab.texts(css(".cuttings li span")) }

// What the album says of each profile. It's left open or closed, as it was found.
pub fn standings(tab: BrowserTab) -> List<Text> {
  was_closed = tab.count(css(".gallery")) == 0
  if was_closed { tab.click("Album") }
  found = tab.texts(css(".standing"))

  // A click on Close would move the test to Chromium, which is slower.
  if was_closed { tab.press("escape") }
  found
}
