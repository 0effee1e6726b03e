import test_tabs { BrowserTab, becomes_true, css, wait }
import ../measuring { all_show_in, place_of }
import ../playing {
  choose, dial_values, hold_key, open_quietly, standings, throw_with_spin, usual_dials,
}
import ../rules/geometry { xyz }
import ../rules/throws { Throw }
import ../watching { Scene, each_scene, is_same_moment, points_of }

with test_tabs

fn high_kick(throw: Throw) -> Scene { Scene("The High Kick", :boot, throw) }

fn time_shown(tab: BrowserTab) -> Text { tab.texts(css(".flown")).join("") }

fn moment_drawn(scene: Scene) -> F64 {
  scene.moment_of_solid(".object") else panic("the object has left its flight")
}

// The time is shown to a hundredth of a second, and the drawing is read to a thousandth.
fn is_drawn_at_time_shown(scene: Scene) -> Bool {
  seconds = time_shown(scene.tab).replace("Paused at ", "").replace(" s", "").to_float()
  seconds is some(shown) and (shown - moment_drawn(scene)).abs() < 0.006
}

fn pause_before_beam(tab: BrowserTab) {
  tab.click("Throw")
  wait(500ms)
  tab.click("Pause")
  expect tab.is_visible("Go on") and tab.count(css(".shadow.frozen")) == 0
}

test "Pause is offered, and P pauses, just while the object is in the air" {
  set_time_limit(120s)
  scene = high_kick(each(Throw {}, Throw { height: 260 }))
  (tab, landed) = (scene.tab, scene.flight.throw.seconds_to_land())
  var offers = List<Bool>()
  for frame in 0..36 {
    if frame == 1 { tab.press("t") }
    is_in_air = tab.is_visible("Skip ahead") and moment_drawn(scene) < landed - 0.001
    expect tab.is_visible("Pause") == is_in_air
    tab.press("p")
    expect tab.is_visible("Go on") == is_in_air and not tab.is_visible("Pause")
    expect if is_in_air { is_drawn_at_time_shown(scene) } else { time_shown(tab) == "" }
    tab.press("p")
    if offers.last() != is_in_air { offers.push(is_in_air) }
    wait(300ms)
  }

  expect offers == [false, true, false] and tab.count(css(".score")) == 1
}

test "a paused throw stays still, before, in or after its flash, and goes on from there" {
  set_time_limit(120s)
  scene = each_scene()
  tab = scene.tab
  tab.click("Throw")
  wait(500ms)
  for sign in [".shadow:not(.frozen)", ".flash", ".glare:not(.flashing)"] {
    expect becomes_true(3s, () => tab.count(css(sign)) == 1)
    moment = moment_drawn(scene)
    tab.press("p")
    (time, shadow) = (time_shown(tab), tab.attribute(css(".shadow"), "d"))
    wait(10s)
    expect moment_drawn(scene) == moment and tab.attribute(css(".shadow"), "d") == shadow
    expect time_shown(tab) == time and is_drawn_at_time_shown(scene) and tab.count(css(sign)) == 1
    tab.click("Go on")
    expect moment_drawn(scene) == moment
    wait(1ms)
  }

  wait(4s)
  expect tab.count(css(".cuttings li")) == 1
}

test "a pause in the flash gives the time to the beam" {
  tab = open_quietly()
  tab.click("Throw")
  expect becomes_true(2s, () => tab.count(css(".flash")) == 1)
  tab.click("Pause")
  expect time_shown(tab) == "Paused at 0.47 s" and tab.is_visible("0.47 s to the beam.")
}

test "hints, panels and a hidden tab leave a throw paused, and another profile ends it" {
  scene = high_kick(Throw {})
  tab = scene.tab
  pause_before_beam(tab)
  (time, moment) = (time_shown(tab), moment_drawn(scene))
  for key in ["h", "h", "h", "?", "p", "escape", "a", "p", "escape"] { tab.press(key) }
  choose(tab, "The High Kick")
  tab.hide()
  tab.show()
  wait(10s)
  expect time_shown(tab) == time and moment_drawn(scene) == moment
  choose(tab, "The Last Drop")
  expect tab.texts(css(".caption")) == ["The Last Drop"] and dial_values(tab) == usual_dials
  expect tab.count(css(".object.held")) == 1 and tab.count(css(".playback *, .shadow")) == 0
  tab.click("Album")
  expect standings(tab)[..2] == ["34%", "Not tried"]
  tab.click("Invite a stranger")
  pause_before_beam(tab)
}

test "a held P pauses once, and Enter works Pause and Go on by turns" {
  tab = open_quietly()
  tab.click("Throw")
  hold_key(tab, "p")
  tab.press_in("Go on", "enter")
  expect tab.is_focused("Pause")
  tab.press("enter")
  expect tab.is_focused("Go on")
}

test "a double click on Pause or Go on does what one click does" {
  tab = open_quietly()
  tab.click("Throw")
  tab.double_click("Pause")
  wait(1s)
  tab.double_click("Go on")
  expect tab.is_visible("Pause") and tab.is_visible("Up it goes…")
}

fn step_until_it_stops(tab: BrowserTab, step: fn()) {
  for _ in 0..40 {
    before = time_shown(tab)
    step()
    if time_shown(tab) == before { return }
  }

  panic("it never stops")
}

test "the boot is stepped back to the hand and on to a quarter turn, and flies on from there" {
  set_time_limit(120s)
  scene = high_kick(Throw { spin: 60 })
  tab = scene.tab
  for key in ["p", ".", ","] { tab.press(key) }
  expect tab.count(css(".playback *")) == 0 and tab.count(css(".object.held")) == 1
  upright = points_of(tab, ".object path:last-child")
  pause_before_beam(tab)
  step_until_it_stops(tab, () => tab.click("Back"))
  expect time_shown(tab) == "Paused at 0.00 s" and tab.count(css(".hand.flung")) == 0
  expect points_of(tab, ".object path:last-child") == upright
  for _ in 0..5 { tab.click("Forward") }
  expect time_shown(tab) == "Paused at 0.25 s" and is_same_moment(moment_drawn(scene), 0.25)
  expect is_same_moment(scene.moment_of_shadow(), 0.25) and tab.count(css(".hand.flung")) == 1

  // The toe starts out pointing to the right.
  toe = scene.flight.pose(0.25).turn.rotate(xyz(1, 0, 0))
  expect (toe - xyz(0, -1, 0)).length() < 0.01
  tab.click("Go on")
  wait(300ms)
  expect 0.28 < moment_drawn(scene) < 0.38
  wait(5s)
  expect tab.texts(css(".score")) == ["20% overlap"]
}

test "a throw that's stepped to the cushions is cut out just as one that isn't paused" {
  set_time_limit(120s)
  scene = high_kick(Throw { spin: -33 })
  tab = scene.tab
  pause_before_beam(tab)
  step_until_it_stops(tab, () => {
    tab.press(".")
    expect is_drawn_at_time_shown(scene)
  })

  expect time_shown(tab) == "Paused at 1.05 s"
  expect is_same_moment(scene.moment_of_shadow(), scene.flight.throw.seconds_to_beam())
  tab.press("p")
  always(() => not tab.is_visible("Pause"), () => wait(500ms))
  tab.press("p")
  expect tab.count(css(".scissors")) == 1 and tab.count(css(".playback *")) == 0
  wait(3s)
  expect tab.texts(css(".score")) == ["73% overlap"]
  outline = tab.attribute(css(".cutout"), "d")
  throw_with_spin(tab, -33)
  expect tab.attribute(css(".cutout"), "d") == outline
}

test "the dials have no hold on a paused throw, and the next throw starts unpaused" {
  scene = high_kick(Throw { spin: -35 })
  tab = scene.tab
  pause_before_beam(tab)
  moment = moment_drawn(scene)
  tab.type("Spin", "100")
  tab.type("Height", "200")
  tab.click("Back")
  expect is_same_moment(moment_drawn(scene), moment - 0.05)
  tab.click("Forward")
  expect is_same_moment(moment_drawn(scene), moment)
  tab.press("s")
  expect tab.count(css("dialog")) == 0
  tab.click("Skip ahead")
  expect tab.texts(css(".score")) == ["89% overlap"] and dial_values(tab) == "200 560 0 0 100"
  tab.click("Throw")
  expect tab.is_visible("Pause") and time_shown(tab) == ""
  wait(6s)
  expect tab.count(css(".cuttings li")) == 2
}

test "a miss is stepped to the cushions and back, with no flash" {
  tab = high_kick(Throw { height: 260 }).tab
  pause_before_beam(tab)
  always(
    () => tab.count(css(".flash, .flashing, .shadow.frozen")) == 0,
    () => step_until_it_stops(tab, () => tab.click("Forward")),
  )

  expect time_shown(tab) == "Paused at 1.53 s"
  tab.click("Back")
  expect time_shown(tab) == "Paused at 1.48 s"
  tab.click("Go on")
  wait(1s)
  expect tab.texts(css(".verdict p"))
    == ["No flash", "It went over the beam, so there’s nothing to cut."]
}

test "a miss that's stepped under the beam, from the hand to the cushions, has no flash" {
  set_time_limit(120s)
  tab = high_kick(Throw { reach: 240 }).tab
  pause_before_beam(tab)
  always(
    () => tab.count(css(".flash, .flashing, .shadow.frozen")) == 0,
    () => {
      step_until_it_stops(tab, () => tab.click("Back"))
      expect time_shown(tab) == "Paused at 0.00 s"
      step_until_it_stops(tab, () => tab.click("Forward"))
      expect time_shown(tab) == "Paused at 1.05 s"
      tab.click("Go on")
      wait(1s)
    },
  )

  expect tab.texts(css(".verdict p"))
    == ["No flash", "It went under the beam, so there’s nothing to cut."]
}

test "comma and period repeat when they're held, even with the focus on a dial" {
  tab = open_quietly()
  for key in ["t", "p"] { tab.press(key) }
  tab.focus("Spin")
  for (key, repeats, time) in [(".", 3, "0.20"), (",", 1, "0.10")] {
    hold_key(tab, key, repeats: repeats)
    expect time_shown(tab) == "Paused at {time} s"
  }
}

test "in a window of any shape, the buttons and the time are in the room, clear of its pictures" {
  set_time_limit(120s)
  tab = open_quietly()
  choose(tab, "The Mouse’s View")
  pause_before_beam(tab)
  for (width, height) in [(320, 568), (480, 320), (520, 520), (568, 320), (720, 900), (1280, 800)] {
    tab.resize(width, height)
    boxes = tab.bounding_boxes(css(".playback > *, .glare, .profile"))
    expect boxes.size == 6 and not tab.overflows_horizontally(css(".playback > *"))
    expect all_show_in(boxes, place_of(tab, ".room"))
  }
}

test "the focus passes from Pause to Throw as the throw ends, so that Enter throws again" {
  set_time_limit(120s)
  tab = high_kick(Throw {}).tab
  for label in ["Throw", "Pause", "Go on"] { tab.press_in(label, "enter") }
  wait(6s)
  expect tab.is_focused("Throw")
  tab.press("enter")
  tab.click("Pause")
  tab.press_in("Back", "p")
  expect tab.is_focused("Pause")
  tab.focus("Spin")
  wait(6s)
  expect tab.is_focused("Spin") and tab.count(css(".cuttings li")) == 2
}

// Each way for a throw's buttons to change or go.
type Turn = p_key | p_on_cushions | skip | landing | landing_behind_help | another_profile

fn Turn.take_in(self, tab: BrowserTab) {
  match self {
    :p_key => tab.press("p")
    :p_on_cushions => {
      for key in List.filled(22, ".") + ["p"] { tab.press(key) }
    }
    :skip => tab.press("t")
    :landing => wait(3s)
    :landing_behind_help => {
      tab.press("?")
      wait(3s)
      tab.press("escape")
    }
    :another_profile => {
      tab.press("a")
      tab.press_in(css("li:last-child .entry"), "enter")
    }
  }
}

// Throws, and puts the focus on a control. It pauses first, unless that control is Pause.
fn throw_and_focus(tab: BrowserTab, label: Str) {
  tab.press("t")
  if label != "Pause" { tab.press("p") }
  tab.focus(label)
}

test "however a button goes, its focus passes to Pause, Go on or Throw, and no other focus moves" {
  set_time_limit(120s)
  label = each("Pause", "Go on", "Back", "Forward", "Spin")
  tab = high_kick(Throw {}).tab
  for turn in Turn.all {
    throw_and_focus(tab, label)
    turn.take_in(tab)
    heirs = [label, "Pause", "Go on", css("#throw")].filter(heir => tab.is_visible(heir))
    expect tab.is_focused(heirs[0])
    if tab.is_visible("Skip ahead") { tab.press("t") }
  }
}

test "the focus passes without scrolling, even to a button that's out of sight" {
  set_time_limit(120s)
  (width, height, scroll, label, turn, heir) = each(
    (1280, 490, 0.0, "Pause", Turn.landing, "Skip ahead"),
    (1280, 490, 0.0, "Forward", Turn.p_on_cushions, "Skip ahead"),
    (520, 520, 2000.0, "Back", Turn.p_key, "Pause"),
    (520, 520, 2000.0, "Pause", Turn.p_key, "Go on"),
  )

  tab = high_kick(Throw {}).tab
  tab.resize(width, height)
  throw_and_focus(tab, label)
  tab.scroll_by(css(".stage"), 0, scroll)
  top = tab.bounding_box(css("h1")).y
  turn.take_in(tab)
  expect tab.is_focused(heir) and tab.bounding_box(css("h1")).y == top
  expect not 0.0 < tab.bounding_box(heir).y < F64(height)
}

test "an Enter that's held on Go on doesn't go on to skip the throw" {
  tab = high_kick(Throw {}).tab
  throw_and_focus(tab, "Go on")
  for _ in 0..22 { tab.press(".") }
  hold_key(tab, "enter")
  expect tab.is_focused("Skip ahead")
}
