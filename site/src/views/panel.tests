import test_tabs { BrowserTab, css, wait }
import ../playing { dial_values, double_tap_at, open_quietly, usual_dials }
import ../rules/geometry { xy }

with test_tabs

// Opens the album on a phone, and points at a profile where it covers a slider.
fn point_through_album(title: Str, dial: Str) -> BrowserTab {
  tab = open_quietly()
  tab.resize(390, 800)
  slider = tab.bounding_box(dial)
  tab.click("Album")
  entry = tab.bounding_box(css(".entry", showing: title))
  (x, y) = (slider.x + slider.width * 0.75, slider.y + slider.height / 2.0)
  tab.point_at(css(".entry", showing: title), x - entry.x, y - entry.y)
  tab
}

test "a double click in the album doesn't move the slider beneath it" {
  (title, dial) = each(("The Windfall Plum", "Tilt"), ("The Cold Shoulder", "Spin"))
  tab = point_through_album(title, dial)
  tab.double_click(css(".entry", showing: title))
  expect tab.texts(css(".caption")) == [title] and dial_values(tab) == usual_dials
}

type Gesture = click | double_click | shaky_double_click | double_tap

// Opens a panel and presses it at a point of the window. Gives what the page then shows, or none
// if there was nothing there that closes the panel.
fn after_pressing(tab: BrowserTab, opener: Str, x: F64, y: F64, gesture: Gesture) -> Text? {
  tab.reload()
  tab.click(opener)
  (panel, page) = (css("dialog"), css("html"))
  box = tab.bounding_box(panel)
  if gesture == :double_tap {
    double_tap_at(tab, xy(x, y), drift: xy(6, 3))
  } else {
    tab.point_at(panel, x - box.x, y - box.y)
    if gesture == :double_click {
      tab.double_click(panel)
    } else {
      press(tab, () => {})
    }

    if gesture == :shaky_double_click { press(tab, () => tab.point_at(page, x + 2.0, y + 2.0)) }
  }

  if tab.count(panel) == 0 { tab.screen() } else { none }
}

fn press(tab: BrowserTab, while_down: fn()) {
  tab.pointer_down()
  while_down()
  tab.pointer_up()
}

test "a double click that closes a panel does what one click does, whatever lies beneath it" {
  set_time_limit(240s)
  (opener, width, height) =
    each(("Album", 390, 1200), ("Album", 1280, 800), ("How to play", 1280, 2200))
  tab = open_quietly()
  tab.resize(width, height)
  var closings = 0
  for box in tab.bounding_boxes(css("input, .globe, .knob, .throw, [aria-label=Sound]")) {
    (x, y) = (box.x + box.width * 0.8, box.y + box.height / 2.0)
    once = after_pressing(tab, opener, x, y, :click) else continue
    closings += 1
    for gesture in Gesture.all[1..] { expect after_pressing(tab, opener, x, y, gesture) == once }
  }

  expect closings >= 4
}

test "a double click on a panel's own button moves no dial, and gives the focus back" {
  set_time_limit(120s)
  tab = open_quietly()
  tab.resize(each(390, 900), 800)
  for (opener, closer) in [
    ("Album", "Close"), ("Album", "Invite a stranger"), ("How to play", "Close"),
  ] {
    tab.click(opener)
    tab.double_click(closer)
    expect tab.count(css("dialog")) == 0 and tab.is_focused(opener)
    expect dial_values(tab) == usual_dials and tab.is_visible("Throw")
  }
}

test "the slider beneath a click in the album can be pressed half a second later" {
  tab = point_through_album("The Cold Shoulder", "Spin")
  press(tab, () => {})
  wait(500ms)
  press(tab, () => {})
  expect dial_values(tab) == "110 560 0 0 71"
}
