import test_tabs { BrowserTab, becomes_true, css, wait }
import ../playing {
  choose, cuttings, dial_values, double_tap, hold_key, invite_a_stranger, open_quietly, standings,
  throw_and_skip, throw_with_spin, usual_dials,
}
import ../rules/commissions { book }
import ../rules/throws { Throw }
import ../watching { Scene, is_same_moment, points_of }

with test_tabs

fn is_open(tab: BrowserTab) -> Bool { tab.count(css("dialog.study")) == 1 }

fn is_offered(tab: BrowserTab) -> Bool {
  has_button = tab.is_visible("Study the tumble")
  tab.press("s")
  expect is_open(tab) == has_button
  tab.press("escape")
  has_button
}

fn shape(tab: BrowserTab, selector: Str) -> Text {
  tab.attribute(css(selector), "d") else panic("it's a path")
}

// Every face of an object, with its color.
fn faces(tab: BrowserTab, selector: Str) -> List<(Text, Text?)> {
  expect tab.count(css("{selector} path")) > 5
  List.filled_by(tab.count(css("{selector} path")), i => {
    face = "{selector} path:nth-child({i + 1})"
    (shape(tab, face), tab.attribute(css(face), "fill"))
  })
}

fn fits(tab: BrowserTab) -> Bool {
  expect shape(tab, ".wanted") == shape(tab, ".profile")
  shape(tab, ".pencil") == shape(tab, ".wanted")
}

fn outcome(tab: BrowserTab) -> Text { tab.texts(css(".outcome p")).join("") }

fn marks(tab: BrowserTab) -> List<Text> { tab.texts(css(".marks li")) }

test "a study starts from its cutout, and leaves everything as it was" {
  tab = open_quietly()
  expect not is_offered(tab)
  throw_with_spin(tab, 20)
  tab.press("s")
  expect tab.value("Trial spin") == "20" and shape(tab, ".pencil") == shape(tab, ".cutout")
  expect not fits(tab) and outcome(tab) == "34% overlap"
  tab.type("Trial spin", "-36")
  expect fits(tab) and outcome(tab) == "Not thrown yet"
  for key in ["t", "h", "escape"] { tab.press(key) }
  expect not is_open(tab) and dial_values(tab) == usual_dials
  expect tab.count(css(".cuttings li")) == 1
  expect tab.is_visible("Throw") and tab.is_visible("Show me the pose")
  tab.click("Study the tumble")
  expect tab.value("Trial spin") == "20"
  tab.type("Trial spin", "7")
  tab.click("Close")
  expect not is_open(tab) and dial_values(tab) == usual_dials
  expect standings(tab).first() == "34%"
}

test "it's offered just while a cutout lies on the profile, even a stranger's" {
  set_time_limit(120s)
  tab = open_quietly()
  tab.set_frame_rate(10)
  throw_with_spin(tab, 20)
  tab.type("Height", "260")
  expect is_offered(tab)
  throw_with_spin(tab, 20)
  expect not is_offered(tab)
  tab.click("Go back to cutout 1, 34%")
  expect is_offered(tab)
  tab.reload()
  expect is_offered(tab)
  invite_a_stranger(tab)
  expect not is_offered(tab)
  for count in 1..=2 {
    tab.click("Throw")
    while tab.count(css(".score")) == 0 {
      expect not is_offered(tab)
      wait(500ms)
    }

    expect tab.count(css(".cuttings li")) == count and not is_open(tab) and is_offered(tab)
  }
}

test "it holds the cutout's arc and axis, wherever the dials have gone" {
  scene =
    Scene("The Llama", :chair, Throw { height: 130, reach: 520, swing: 50, tilt: -35, spin: -40 })
  tab = scene.tab
  throw_with_spin(tab, 10)
  for dial in Dial.all { tab.type(dial.label, "{dial.high}") }
  tab.press("s")
  expect tab.texts(css(".study dl div"))
    == ["Height 130 cm", "Reach 520 cm", "Swing 50° right", "Tilt 35° down"]
  expect tab.value("Trial spin") == "10" and tab.count(css(".study input")) == 1
  tab.type("Trial spin", "-40")
  expect is_same_moment(scene.moment_of_solid(".mine"), scene.flight.throw.seconds_to_beam())
}

test "the arrows and the buttons move the trial spin by 1, wherever the focus is" {
  tab = open_quietly()
  throw_with_spin(tab, 20)
  tab.press("s")
  expect tab.is_focused("Trial spin")
  for (key, spin) in [("right", "21"), ("up", "22"), ("left", "21"), ("down", "20")] {
    tab.press(key)
    expect tab.value("Trial spin") == spin
  }

  tab.double_click("Decrease trial spin")
  tab.press("left")
  tab.press_in("Close", "left")
  expect tab.value("Trial spin") == "16"
  for (end, button, key) in [("-120", "Decrease", "left"), ("120", "Increase", "right")] {
    tab.type("Trial spin", end)
    tab.click("{button} trial spin")
    tab.press(key)
    expect tab.value("Trial spin") == end
  }

  expect tab.value("Spin") == "20"
}

test "an arrow with Ctrl leaves the trial spin alone" {
  tab = open_quietly()
  throw_and_skip(tab)
  tab.click("Study the tumble")
  tab.press_in("Close", "ctrl+up")
  expect tab.value("Trial spin") == "20"
  tab.press_in("Close", "up")
  expect tab.value("Trial spin") == "21"
}

test "the pose and the outline keep up with a drag, and T and H do nothing after any click" {
  tab = open_quietly()
  throw_with_spin(tab, 20)
  tab.press("s")
  tab.hover("Trial spin")
  tab.pointer_down()
  var seen = Set<Text>()
  for x in [50.0, 200.0, 500.0] {
    tab.point_at("Trial spin", x, 12)
    seen.add(shape(tab, ".pencil"))
    seen.add(shape(tab, ".mine path:last-child"))
  }

  tab.pointer_up()
  expect seen.size == 6
  tab.type("Trial spin", "5")
  tab.click(css(".tracing"))
  tab.press("right")
  expect tab.value("Trial spin") == "6"
  for key in ["t", "h", "escape"] { tab.press(key) }
  expect tab.is_visible("Throw") and tab.is_visible("Show me the pose")
}

test "a double click on Study the tumble does what one click does" {
  set_time_limit(120s)
  tab = open_quietly()
  throw_with_spin(tab, 20)
  tab.type("Spin", "50")
  uses_finger = each(false, true)
  for (width, height) in [(390, 800), (667, 375), (800, 600), (1280, 800), (1900, 1000)] {
    tab.resize(width, height)
    if uses_finger {
      double_tap(tab, "Study the tumble")
    } else {
      tab.double_click("Study the tumble")
    }

    expect is_open(tab) and tab.value("Trial spin") == "20" and tab.value("Spin") == "50"
    tab.press("escape")
    wait(1s)
  }
}

test "only the spins that were thrown with this very arc and axis are marked and scored" {
  tab = open_quietly()
  for spin in [20, -35, 20] { throw_with_spin(tab, spin) }
  tab.type("Tilt", "30")
  throw_with_spin(tab, -36)
  tab.press("s")
  expect marks(tab) == ["36 rpm back"] and outcome(tab) == "73% overlap"
  tab.click("Close")
  tab.click("Go back to cutout 2, 89%")
  tab.press("s")
  expect marks(tab) == ["35 rpm back", "20 rpm"]
  expect outcome(tab) == "89% overlap" and tab.count(css(".study .won")) == 2
  tab.type("Trial spin", "20")
  expect outcome(tab) == "34% overlap"

  // The best spin of all reads just as a poor one does.
  screens = [-36, -100].map(spin => {
    tab.type("Trial spin", "{spin}")
    expect outcome(tab) == "Not thrown yet" and tab.count(css(".study .stars")) == 0
    tab.texts(css(".study")).join("").replace("{-spin} rpm", "")
  })

  expect screens[0] == screens[1]
}

test "a press on the slider just above a mark goes to that mark's spin" {
  set_time_limit(120s)
  tab = open_quietly()
  tab.resize(each(667, 1280), 800)
  spins = [-119, -35, 20, 118]
  for spin in spins { throw_with_spin(tab, spin) }
  tab.press("s")
  slider = tab.bounding_box("Trial spin")
  for i, mark in tab.bounding_boxes(css(".marks li")) {
    tab.type("Trial spin", "60")
    tab.point_at("Trial spin", mark.x + mark.width / 2.0 - slider.x, slider.height / 2.0)
    tab.pointer_down()
    tab.pointer_up()
    expect tab.value("Trial spin") == "{spins[i]}"
  }
}

test "the cutter's pose is shown once its hint is taken, and not after a reload" {
  tab = open_quietly()
  throw_with_spin(tab, -33)
  tab.press("s")
  expect tab.count(css(".cutters")) == 0
  tab.press("escape")
  tab.click("Show me the pose")
  tab.press("s")
  expect faces(tab, ".cutters") == faces(tab, ".cutters-pose")
  tab.reload()
  tab.press("s")
  expect tab.value("Trial spin") == "-33" and outcome(tab) == "73% overlap"
  expect tab.count(css(".cutters")) == 0
}

test "Use this spin sets all five dials, and leaves the throwing to the player" {
  set_time_limit(120s)
  tab = open_quietly()
  tab.set_frame_rate(10)
  throw_with_spin(tab, -33)
  laid = shape(tab, ".cutout")
  for (dial, value) in [("Height", "140"), ("Reach", "500"), ("Swing", "9"), ("Tilt", "30")] {
    tab.type(dial, value)
  }

  tab.click("Study the tumble")
  expect tab.texts(css(".study dd")) == ["110 cm", "560 cm", "0°", "0°"]
  tab.type("Trial spin", "-35")
  tab.double_click("Use this spin")
  always(() => tab.count(css(".flash, .shadow")) == 0, () => wait(2s))
  expect not is_open(tab) and tab.is_focused("Throw") and dial_values(tab) == "110 560 0 0 -35"
  expect shape(tab, ".cutout") == laid and tab.texts(css(".score")) == ["73% overlap"]
  tab.press("enter")
  expect becomes_true(2s, () => tab.count(css(".flash")) == 1)
  expect becomes_true(1s, () => tab.count(css(".flash")) == 0)
  always(() => tab.count(css(".flash")) == 0, () => wait(4s))
  expect cuttings(tab) == ["89%", "73%"]
}

type Press = double_click | double_tap | held_enter | held_space

test "Use this spin doesn't throw or move a dial further, however it's pressed" {
  set_time_limit(120s)
  tab = open_quietly()
  throw_with_spin(tab, 20)
  press = each(Press.double_click, :double_tap, :held_enter, :held_space)
  for i, (width, height) in [(390, 800), (667, 375), (1280, 800)] {
    tab.resize(width, height)
    tab.press("s")
    tab.type("Trial spin", "{i}")
    match press {
      :double_click => tab.double_click("Use this spin")
      :double_tap => double_tap(tab, "Use this spin")
      :held_enter | :held_space => {
        tab.focus("Use this spin")
        hold_key(tab, if press == :held_enter { "enter" } else { "space" })
      }
    }

    expect not is_open(tab) and tab.is_focused("Throw") and dial_values(tab) == "110 560 0 0 {i}"
    wait(1s)
  }
}

// Uses the trial spin and throws it, and checks that the flash and the cutout are as they were
// shown.
fn throw_trial(tab: BrowserTab) {
  (pose, outline) = (faces(tab, ".mine"), shape(tab, ".pencil"))
  tab.click("Use this spin")
  tab.set_frame_rate(10)
  tab.click("Throw")
  expect becomes_true(5s, () => tab.count(css(".flash")) == 1)
  expect faces(tab, ".object") == pose
  tab.click("Skip ahead")
  expect shape(tab, ".cutout") == outline
}

test "The Garden Gnome's spin can be found by eye" {
  set_time_limit(120s)
  tab = open_quietly()
  choose(tab, "The Garden Gnome")
  for _ in 0..2 { tab.press("h") }
  throw_with_spin(tab, 20)
  expect dial_values(tab) == "240 325 -60 -45 20" and tab.texts(css(".score")) == ["20% overlap"]
  tab.press("s")
  tab.type("Trial spin", "49")
  expect not fits(tab) and faces(tab, ".mine") != faces(tab, ".cutters")
  tab.press("right")
  expect fits(tab) and faces(tab, ".mine") == faces(tab, ".cutters")
  expect tab.texts(css(".tally")) == ["0 of 36 stars"]
  throw_trial(tab)
  expect tab.texts(css(".score")) == ["100% overlap"]
  expect tab.texts(css(".tally")) == ["3 of 36 stars"]
}

fn height_of(tab: BrowserTab, selector: Str) -> F64 {
  [top, .., bottom] = points_of(tab, selector).map(at => at.y).sorted() else panic("it has points")
  bottom - top
}

test "the part of a trial's shadow that's outside the light is lost, as its cutout's is" {
  set_time_limit(120s)
  tab = open_quietly()
  tab.type("Height", "208")
  throw_with_spin(tab, 20)
  expect tab.texts(css(".score")) == ["21% overlap"]
  tab.press("s")
  tab.type("Trial spin", "-26")

  // The boot points up, almost as it does in the profile, but its toe has gone.
  expect height_of(tab, ".pencil") < height_of(tab, ".wanted") / 2.0
  throw_trial(tab)
  expect tab.texts(css(".score")) == ["33% overlap"]
}

test "a drag that a study interrupts doesn't stay stuck to the pointer" {
  set_time_limit(120s)
  tab = open_quietly()
  throw_with_spin(tab, 20)
  target = css(each(".stage", ".globe"))
  tab.point_at(target, 0, 0)
  tab.pointer_down()
  tab.press("s")
  tab.pointer_up()
  tab.press("escape")
  tab.point_at(target, -60, -30)
  expect not is_open(tab) and dial_values(tab) == usual_dials
}

test "The Garden Gnome fills half its picture's height, at one scale for every trial spin" {
  set_time_limit(120s)
  tab = open_quietly()
  choose(tab, "The Garden Gnome")
  for _ in 0..2 { tab.press("h") }
  throw_with_spin(tab, 20)
  tab.press("s")
  for (width, height) in [(1280, 800), (667, 375)] {
    tab.resize(width, height)
    profile = tab.bounding_box(css(".wanted"))
    expect profile.height >= tab.bounding_box(css(".tracing svg")).height / 2.0
    for spin in ["20", "49", "50"] {
      tab.type("Trial spin", spin)
      expect tab.bounding_box(css(".wanted")) == profile
    }

    // The pencil's line has a width of its own.
    pencil = tab.bounding_box(css(".pencil"))
    expect fits(tab) and (pencil.y - profile.y).abs() < 2.0
    expect (pencil.height - profile.height).abs() < 2.0
  }
}

test "each of the twelve profiles is whole in its picture, and spans at least half of it" {
  set_time_limit(120s)
  tab = open_quietly()
  for commission in book {
    choose(tab, commission.title)
    throw_with_spin(tab, 20)
    tab.press("s")
    (picture, box) = (tab.bounding_box(css(".tracing svg")), tab.bounding_box(css(".wanted")))
    expect max(box.width / picture.width, box.height / picture.height) >= 0.5
    expect box.x > picture.x and box.x + box.width < picture.x + picture.width
    expect box.y > picture.y and box.y + box.height < picture.y + picture.height
    tab.press("escape")
  }
}
