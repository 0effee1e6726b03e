// What's in sight in windows of many shapes. phones.tests has the same for a touch screen.
import test_tabs { BrowserTab, becomes_true, css, open_tab }
import ./measuring { place_of }
import ./playing { open_quietly, throw_and_skip, throw_with_spin }

with test_tabs

// Where one part lies, as seen from another.
fn lies(tab: BrowserTab, selector: Str, other: Str) -> Str {
  (box, beside) = (place_of(tab, selector), place_of(tab, other))
  if box.x > beside.x + beside.width - 1.0 { return "beside" }
  if box.y > beside.y + beside.height - 1.0 { return "under" }

  // The frame may hang a little way over the stage's empty top.
  if box.y + box.height * 0.9 < beside.y { "above" } else { "on top of" }
}

// Whether Throw is half a rem from the window's bottom, wherever the page is scrolled to.
fn is_throw_pinned(tab: BrowserTab, height: Int) -> Bool {
  [2000.0, -2000.0].all(distance => {
    tab.scroll_by(css(".stage"), 0, distance)
    box = place_of(tab, ".throw")
    (box.y + box.height).is_near(F64(height - 8), 0.5)
  })
}

test "the frame, the dials and Throw change places at just these sizes" {
  set_time_limit(120s)
  tab = open_quietly()
  for (width, height, frame, dials, is_pinned) in [
    (704, 900, "above", "under", true),
    (705, 900, "beside", "under", false),
    (704, 700, "beside", "under", true),
    (559, 400, "beside", "under", true),
    (560, 400, "above", "beside", true),
    (800, 480, "above", "beside", true),
    (800, 481, "beside", "under", false),
  ] {
    tab.resize(width, height)
    expect lies(tab, ".portrait", ".stage") == frame and lies(tab, ".arc", ".room") == dials
    expect is_throw_pinned(tab, height) == is_pinned
  }
}

// Whether all of something is in a window of this height, give or take a pixel, and clear of Throw.
fn shows_clear_of_throw(tab: BrowserTab, selector: Str, height: Int) -> Bool {
  box = tab.bounding_box(css(selector))
  box.y > -1.0
    and box.y + box.height < F64(height + 1)
    and not box.overlaps(tab.bounding_box(css(".throw")))
}

test "the page fits a phone, a tablet and a laptop" {
  tab = open_tab("/")
  tab.resize(each(340, 390, 720, 900, 1130, 1280), 800)
  tab.type("Spin", "120")
  throw_and_skip(tab)
  for part in ["html", ".arc", ".axis", ".spin", ".cutter"] {
    expect not tab.overflows_horizontally(css(part))
  }
}

test "in a small square window, throwing brings the room back into sight" {
  tab = open_tab("/")
  tab.resize(520, 520)
  tab.focus("Show me the pose")
  expect tab.bounding_box(css(".room")).y < 0.0
  tab.click("Throw")
  expect becomes_true(1s, () => tab.bounding_box(css(".room")).y > -1.0)
}

test "the T key brings the light back into sight, as the button does" {
  tab = open_quietly()
  tab.resize(520, 520)
  tab.scroll_by(css("h1"), 0, 2000)
  expect not shows_clear_of_throw(tab, ".glare", 520)
  tab.press("t")
  expect becomes_true(1s, () => shows_clear_of_throw(tab, ".glare", 520))
}

test "a throw can be watched on a phone that's held sideways" {
  tab = open_quietly()
  tab.resize(667, 375)
  tab.click("Throw")
  expect becomes_true(1s, () => shows_clear_of_throw(tab, ".glare", 375))
}

test "however it's thrown, in a window of any shape, the light and the profile are in sight" {
  set_time_limit(120s)
  tab = open_quietly()
  tab.set_frame_rate(10)
  width = each(340, 570, 700, 850, 1280)
  for height in [320, 420, 600, 760] {
    tab.resize(width, height)
    for uses_key in [false, true] {
      tab.focus("Sound")
      tab.focus("Pirouette")
      tab.focus("Show me the pose")
      if uses_key { tab.press("t") } else { tab.click("Throw") }
      expect becomes_true(1s, () => {
        shows_clear_of_throw(tab, ".glare", height)
          and shows_clear_of_throw(tab, ".profile", height)
      })

      tab.press("t")
    }
  }
}

test "in a narrow window, Tab doesn't leave the Height slider behind the Throw button" {
  tab = open_quietly()
  tab.resize(390, 700)
  tab.press_in("Sound", "tab")
  expect tab.is_focused("Height")
    and becomes_true(1s, () => shows_clear_of_throw(tab, ":focus", 700))
}

test "Tab goes through every control, and each is in sight when it has the focus" {
  set_time_limit(120s)
  tab = open_quietly()
  throw_with_spin(tab, -36)
  controls = [
    "How to play", "Sound", "Study the tumble", "Height", "Reach", "Swing", "Tilt", "Cartwheel",
    "Somersault", "Pirouette", "Spin", "Throw", "Show me the pose", "Next profile",
    "Go back to cutout 1, 100%",
  ]

  for (width, height) in [(340, 600), (390, 700), (390, 850), (640, 400), (1280, 800)] {
    tab.resize(width, height)
    tab.focus("Album")
    for control in controls {
      tab.press("tab")
      expect tab.is_focused(control)
      expect control == "Throw"
        or becomes_true(1s, () => shows_clear_of_throw(tab, ":focus", height))
    }
  }
}
