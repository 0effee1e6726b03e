import test_tabs { BrowserTab, becomes_true, css, open_tab, wait }
import ./playing { choose, copy_the_cutter, hold_key, open_quietly, throw_and_skip, throw_with_spin }

with test_tabs

test "a throw sets off a flash, which freezes the shadow" {
  tab = open_tab("/")
  expect tab.count(css(".shadow")) == 0
  tab.click("Throw")
  wait(1s)
  expect tab.count(css(".shadow")) == 1 and tab.count(css(".flash")) == 0
  wait(300ms)
  expect tab.count(css(".flash")) == 1
  frozen = tab.attribute(css(".shadow.frozen"), "d")
  wait(1s)
  expect tab.count(css(".flash")) == 0
  expect tab.attribute(css(".shadow.frozen"), "d") == frozen
}

test "scissors cut the shadow out, and it's scored once it lies on the profile" {
  tab = open_tab("/")
  tab.click("Throw")
  wait(3s)
  expect tab.count(css(".scissors")) == 1 and tab.count(css(".cutout")) == 0
  wait(900ms)
  expect tab.count(css(".scissors")) == 0 and tab.count(css(".score")) == 0
  hole = tab.attribute(css(".hole"), "d")
  wait(1s)
  expect tab.attribute(css(".cutout"), "d") == hole
  expect tab.texts(css(".verdict p"))
    == ["34% overlap", "Somebody else entirely. Next star at 75%."]
  expect tab.texts(css(".seal text")) == ["34%"]
}

test "a throw waits while its tab is hidden, and still gives one cutout" {
  tab = open_quietly()
  tab.click("Throw")
  wait(200ms)
  tab.hide()
  wait(1m)
  tab.show()
  wait(200ms)
  expect tab.is_visible("Up it goes…")
  wait(10s)
  expect tab.count(css(".cuttings li")) == 1
}

test "clicking about at random breaks nothing" {
  set_time_limit(120s)
  tab = open_quietly()
  always(() => tab.count(css(".cutout")) <= 1, () => tab.run_random_steps(60))
}

test "the sound stays off once it's turned off" {
  tab = open_tab("/")
  expect tab.attribute("Sound", "aria-pressed") == "true"
  tab.click("Sound")
  tab.reload()
  expect tab.attribute("Sound", "aria-pressed") == "false"
}

test "the keys do what the help says" {
  tab = open_tab("/")
  tab.press("?")
  expect tab.is_visible("Throw, or skip ahead") and tab.is_visible("Pause, or go on")
  tab.press("t")
  tab.press("escape")
  expect tab.is_visible("Throw")
  tab.press("h")
  expect tab.is_visible("Copy the arc and axis")
  tab.press_in("Spin", "t")
  expect tab.is_visible("Up it goes…")
  for key in ["p", ".", ".", ","] { tab.press(key) }
  expect tab.texts(css(".flown")) == ["Paused at 0.05 s"]
  tab.press("t")
  expect tab.texts(css(".score")) == ["34% overlap"]
  tab.press("a")
  expect tab.is_visible("Invite a stranger")
}

test "a held key throws once, and takes one hint" {
  tab = open_quietly()
  for key in ["h", "t"] { hold_key(tab, key) }
  expect tab.is_visible("Copy the arc and axis") and tab.is_visible("Up it goes…")
}

// The buttons that nudge a dial are left out, since each of their clicks is meant to count.
test "a double click on any of the bench's buttons does just what one click does" {
  set_time_limit(120s)
  buttons = css(".bench button:not(.dial button)")
  place = each(0..7)
  screens = [false, true].map(is_double => {
    tab = open_tab("/", browser: "{is_double}")
    tab.click("Sound")
    throw_with_spin(tab, -36)
    expect tab.count(buttons) == 7
    button = css(".bench button", text: tab.texts(buttons)[place])
    if is_double { tab.double_click(button) } else { tab.click(button) }
    tab.screen()
  })

  expect screens[0] == screens[1]
}

test "the page fits a phone, a tablet and a laptop" {
  tab = open_tab("/")
  tab.resize(each(340, 390, 720, 900, 1130, 1280), 800)
  tab.type("Spin", "120")
  throw_and_skip(tab)
  for part in ["html", ".arc", ".axis", ".spin", ".cutter"] {
    expect not tab.overflows_horizontally(css(part))
  }
}

test "in a small square window, throwing brings the room back into sight" {
  tab = open_tab("/")
  tab.resize(520, 520)
  tab.focus("Show me the pose")
  expect tab.bounding_box(css(".room")).y < 0.0
  tab.click("Throw")
  expect becomes_true(1s, () => tab.bounding_box(css(".room")).y > -1.0)
}

// Whether all of something is in a window of this height, and clear of the Throw button.
fn is_in_sight(tab: BrowserTab, selector: Str, height: Int) -> Bool {
  box = tab.bounding_box(css(selector))
  box.y > -1.0
    and box.y + box.height < F64(height + 1)
    and not box.overlaps(tab.bounding_box(css(".throw")))
}

test "the T key brings the light back into sight, as the button does" {
  tab = open_quietly()
  tab.resize(520, 520)
  tab.scroll_by(css("h1"), 0, 2000)
  expect not is_in_sight(tab, ".glare", 520)
  tab.press("t")
  expect becomes_true(1s, () => is_in_sight(tab, ".glare", 520))
}

test "a throw can be watched on a phone that's held sideways" {
  tab = open_quietly()
  tab.resize(667, 375)
  tab.click("Throw")
  expect becomes_true(1s, () => is_in_sight(tab, ".glare", 375))
}

test "however it's thrown, in a window of any shape, the light and the profile are in sight" {
  set_time_limit(120s)
  tab = open_quietly()
  tab.set_frame_rate(10)
  width = each(340, 570, 700, 850, 1280)
  for height in [320, 420, 600, 760] {
    tab.resize(width, height)
    for uses_key in [false, true] {
      tab.focus("Sound")
      tab.focus("Pirouette")
      tab.focus("Show me the pose")
      if uses_key { tab.press("t") } else { tab.click("Throw") }
      expect becomes_true(1s, () => {
        is_in_sight(tab, ".glare", height) and is_in_sight(tab, ".profile", height)
      })

      tab.press("t")
    }
  }
}

test "in a narrow window, Tab doesn't leave the Height slider behind the Throw button" {
  tab = open_quietly()
  tab.resize(390, 700)
  tab.press_in("Sound", "tab")
  expect tab.is_focused("Height") and becomes_true(1s, () => is_in_sight(tab, ":focus", 700))
}

test "Tab goes through every control, and each is in sight when it has the focus" {
  set_time_limit(120s)
  tab = open_quietly()
  throw_with_spin(tab, -36)
  controls = [
    "How to play", "Sound", "Study the tumble", "Height", "Reach", "Swing", "Tilt", "Cartwheel",
    "Somersault", "Pirouette", "Spin", "Throw", "Show me the pose", "Next profile",
    "Go back to cutout 1, 100%",
  ]

  for (width, height) in [(340, 600), (390, 700), (390, 850), (640, 400), (1280, 800)] {
    tab.resize(width, height)
    tab.focus("Album")
    for control in controls {
      tab.press("tab")
      expect tab.is_focused(control)
      expect control == "Throw" or becomes_true(1s, () => is_in_sight(tab, ":focus", height))
    }
  }
}

test "a perfect cutout lands exactly on the profile, whatever its size" {
  tab = open_quietly()
  choose(tab, each("The Llama", "The Garden Gnome"))
  copy_the_cutter(tab)
  throw_and_skip(tab)
  expect is_same_place(place_of(tab, ".cutout"), place_of(tab, ".profile"))
}

test "a cutout is cut where the shadow froze, and sets off from the hole that it leaves" {
  tab = open_quietly()
  tab.resize(each(390, 1280), 800)
  tab.type("Height", "150")
  tab.click("Throw")
  wait(2s)
  shadow = place_of(tab, ".shadow.frozen")
  expect becomes_true(4s, () => tab.count(css(".hole")) == 1)
  expect is_same_place(place_of(tab, ".hole"), shadow)
  expect is_same_place(place_of(tab, ".cutout"), place_of(tab, ".hole"))
}

test "while the flash holds, the shadow's edge is traced where it lies, in the cutout's shape" {
  tab = open_quietly()
  tab.type("Height", "150")
  tab.click("Throw")
  expect becomes_true(3s, () => tab.count(css(".flash")) == 1)
  expect is_same_place(place_of(tab, ".bright-line"), place_of(tab, ".shadow.frozen"))
  edge = tab.attribute(css(".bright-line"), "d")
  tab.click("Skip ahead")
  expect tab.attribute(css(".cutout"), "d") == edge
}

fn place_of(tab: BrowserTab, selector: Str) -> [F64; 4] {
  box = tab.bounding_box(css(selector))
  [box.x, box.y, box.width, box.height]
}

// A cutout has a thin border, so it's allowed three pixels.
fn is_same_place(a: [F64; 4], b: [F64; 4]) -> Bool {
  [0, 1, 2, 3].all(i => (a[i] - b[i]).abs() < 3.0)
}
