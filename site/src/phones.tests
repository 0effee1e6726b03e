// What's in sight on a phone, upright or sideways.
import test_tabs { BoundingBox, BrowserTab, css, wait }
import ./measuring { all_show_in }
import ./playing { dial_values, double_tap, finished_album, open_phone, usual_dials }
import ./rules/dials { Dial }

with test_tabs

data Phone { tab: BrowserTab, window: BoundingBox }

fn each_phone() -> Phone {
  (width, height) = each((390, 800), (667, 375))
  window = BoundingBox { x: 0, y: 0, width: F64(width), height: F64(height) }
  Phone { tab: open_phone(width, height), window }
}

fn Phone.shows(self, targets: [Text]) -> Bool {
  all_show_in(targets.map(target => @tab.bounding_box(target)), @window)
}

test "the first screen has the stage, and each dial is worked in sight of the profile and Throw" {
  set_time_limit(120s)
  phone = each_phone()
  tab = phone.tab
  expect phone.shows([css(".stage"), css(".profile"), "Throw"] + Dial.all.map(dial => dial.label))
  for dial in Dial.all {
    before = tab.value(dial.label)
    tab.finger_down(dial.label, 20, 16)
    tab.finger_move(dial.label, 70, 16)
    tab.finger_up()
    expect tab.value(dial.label) != before
    tab.tap("Decrease {dial.name}")
    expect phone.shows([css(".portrait"), "Throw", css(".dial", showing: dial.label)])
  }

  expect tab.bounding_box(css("h1")).y >= 0.0
}

test "the room and Throw stay in sight as the bench scrolls, and no dial is hidden with the focus" {
  set_time_limit(120s)
  phone = each_phone()
  tab = phone.tab
  bench = tab.bounding_box(css(".bench"))
  tab.tap("Throw")
  tab.tap("Skip ahead")
  expect tab.bounding_box(css(".bench")).y == bench.y
  for dial in Dial.all {
    tab.scroll_by(css(".stage"), 0, 2000)
    expect phone.shows([css(".stage"), css(".profile"), css(".globe"), "Throw", "Study the tumble"])
    tab.focus(dial.label)
    expect phone.shows([css(".stage"), css(".profile"), "Throw", css(".dial", showing: dial.label)])
  }
}

test "a swipe up from the profile or from a dial scrolls the page, and changes no dial" {
  set_time_limit(120s)
  tab = each_phone().tab
  for target in [css(".portrait"), "Reach", "Tilt", "Spin"] {
    top = tab.bounding_box(css(".bench")).y
    tab.finger_down(target, 10, 16)
    tab.finger_move(target, 10, -70)
    tab.finger_up()
    expect tab.bounding_box(css(".bench")).y < top and dial_values(tab) == usual_dials
    tab.scroll_by(css(".stage"), 0, -2000)
  }
}

test "a tap on a slider sets it, and a drag moves it before the finger lifts" {
  tab = open_phone(390, 800)
  width = tab.bounding_box("Spin").width
  tab.finger_down("Spin", 2, 16)
  expect tab.texts(css(".spin .reading")) == ["20 rpm"]
  tab.finger_up()
  expect tab.texts(css(".spin .reading")) == ["120 rpm back"] and tab.value("Spin") == "-120"
  tab.finger_down("Spin", 40, 16)
  tab.finger_move("Spin", width, 16)
  expect tab.texts(css(".spin .reading")) == ["120 rpm"]
  tab.finger_up()
  expect tab.value("Spin") == "120"
}

test "the whole study is in sight at once, whether or not its spin has been thrown" {
  set_time_limit(120s)
  phone = each_phone()
  tab = phone.tab
  for label in ["Show me the pose", "Copy the arc and axis", "Copy the whole throw"] {
    tab.tap(label)
  }

  for (dial, value) in [("Swing", "90"), ("Tilt", "-90")] { tab.type(dial, value) }
  for label in ["Throw", "Skip ahead", "Study the tumble"] { tab.tap(label) }
  parts = [".study h2", ".study dl", ".tracing", ".mine", ".cutters", ".winder", ".outcome p"]
  for spin in ["-36", "-120"] {
    tab.type("Trial spin", spin)
    expect phone.shows(parts.map(part => css(part)) + ["Use this spin", "Close"])
    expect tab.bounding_box(css(".mine")).y == tab.bounding_box(css(".cutters")).y
    expect not tab.overflows_horizontally(css(".study, .study dl, .outcome"))
  }

  close = tab.bounding_box("Close")
  tab.scroll_by(css(".tracing"), 0, 500)
  expect tab.bounding_box("Close") == close
  tab.tap("Close")
  expect tab.count(css("dialog")) == 0
}

test "a paused throw's buttons are in sight with the room, and take quick taps as they're meant" {
  set_time_limit(120s)
  phone = each_phone()
  tab = phone.tab
  tab.set_frame_rate(10)
  tab.tap("Throw")
  wait(400ms)
  double_tap(tab, "Pause", gap: 100ms)
  for distance in [2000.0, -2000.0] {
    tab.scroll_by(css(".stage"), 0, distance)
    expect phone.shows([
      css(".glare"), css(".portrait"), css(".flown"), "Back", "Forward", "Go on", "Skip ahead",
    ])
  }

  for _ in 0..5 { tab.tap("Back") }
  expect tab.texts(css(".flown")) == ["Paused at 0.00 s"]
  double_tap(tab, "Forward", gap: 100ms)
  expect tab.texts(css(".flown")) == ["Paused at 0.10 s"]
  double_tap(tab, "Go on", gap: 100ms)
  expect tab.is_visible("Pause") and tab.is_visible("Up it goes…")
}

test "the sound switch is beside the other buttons, with no stars or with them all" {
  set_time_limit(120s)
  (width, height) = each((360, 640), (375, 667), (390, 800))
  tab = open_phone(width, height)
  for (album, tally) in [("\{}", "0 of 36 stars"), (finished_album, "36 of 36 stars")] {
    tab.store(:local, "album", album)
    tab.reload()
    expect tab.texts(css(".tally")) == [tally]
    boxes = ["Album", "How to play", "Sound"].map(label => tab.bounding_box(label))
    expect boxes.all(box => box.y == boxes[0].y) and not tab.overflows_horizontally(css("html"))
  }
}
