import test_tabs { BrowserTab, becomes_true, css, wait }
import ../playing { choose, dial_values, open_quietly }
import ../rules/throws { Throw }
import ../watching { Scene, each_scene }

with test_tabs

fn high_kick(throw: Throw) -> Scene { Scene("The High Kick", :boot, throw) }

fn time_shown(tab: BrowserTab) -> Text { tab.texts(css(".flown")).join("") }

fn moment_drawn(scene: Scene) -> F64 {
  scene.moment_of_solid(".object") else panic("the object has left its flight")
}

// The time is shown to a hundredth of a second, and the drawing is read to a thousandth.
fn is_drawn_at_time_shown(scene: Scene) -> Bool {
  seconds = time_shown(scene.tab).replace("Paused at ", "").replace(" s", "").to_float()
  seconds is some(shown) and (shown - moment_drawn(scene)).abs() < 0.006
}

fn pause_before_beam(tab: BrowserTab) {
  tab.click("Throw")
  wait(500ms)
  tab.click("Pause")
  expect tab.is_visible("Go on") and tab.count(css(".shadow.frozen")) == 0
}

test "Pause is offered, and P pauses, just while the object is in the air" {
  set_time_limit(120s)
  scene = high_kick(each(Throw {}, Throw { height: 260 }))
  (tab, landed) = (scene.tab, scene.flight.throw.seconds_to_land())
  var offers = List<Bool>()
  for frame in 0..36 {
    if frame == 1 { tab.press("t") }
    is_in_air = tab.is_visible("Skip ahead") and moment_drawn(scene) < landed - 0.001
    expect tab.is_visible("Pause") == is_in_air
    tab.press("p")
    expect tab.is_visible("Go on") == is_in_air and not tab.is_visible("Pause")
    expect if is_in_air { is_drawn_at_time_shown(scene) } else { time_shown(tab) == "" }
    tab.press("p")
    if offers.last() != is_in_air { offers.push(is_in_air) }
    wait(300ms)
  }

  expect offers == [false, true, false] and tab.count(css(".score")) == 1
}

test "a paused throw stays still, before, in or after its flash, and goes on from there" {
  set_time_limit(120s)
  scene = each_scene()
  tab = scene.tab
  tab.click("Throw")
  wait(500ms)
  for sign in [".shadow:not(.frozen)", ".flash", ".glare:not(.flashing)"] {
    expect becomes_true(3s, () => tab.count(css(sign)) == 1)
    moment = moment_drawn(scene)
    tab.press("p")
    (time, shadow) = (time_shown(tab), tab.attribute(css(".shadow"), "d"))
    wait(10s)
    expect moment_drawn(scene) == moment and tab.attribute(css(".shadow"), "d") == shadow
    expect time_shown(tab) == time and is_drawn_at_time_shown(scene) and tab.count(css(sign)) == 1
    tab.click("Go on")
    expect moment_drawn(scene) == moment
    wait(1ms)
  }

  wait(4s)
  expect tab.count(css(".cuttings li")) == 1
}

test "a pause in the flash gives the time to the beam" {
  tab = open_quietly()
  tab.click("Throw")
  expect becomes_true(2s, () => tab.count(css(".flash")) == 1)
  tab.click("Pause")
  expect time_shown(tab) == "Paused at 0.47 s" and tab.is_visible("0.47 s to the beam.")
}

test "hints, panels and a hidden tab leave a throw paused, and another profile ends it" {
  scene = high_kick(Throw {})
  tab = scene.tab
  pause_before_beam(tab)
  (time, moment) = (time_shown(tab), moment_drawn(scene))
  for key in ["h", "h", "h", "?", "p", "escape", "a", "p", "escape"] { tab.press(key) }
  choose(tab, "The High Kick")
  tab.hide()
  tab.show()
  wait(10s)
  expect time_shown(tab) == time and moment_drawn(scene) == moment
  choose(tab, "The Last Drop")
  expect tab.texts(css(".caption")) == ["The Last Drop"] and dial_values(tab) == "110 560 0 0 20"
  expect tab.count(css(".object.held")) == 1 and tab.count(css(".playback *, .shadow")) == 0
  tab.click("Album")
  expect tab.texts(css(".standing"))[..2] == ["34%", "Not tried"]
  tab.click("Invite a stranger")
  pause_before_beam(tab)
}

test "a held P pauses once, and Enter works Pause and Go on by turns" {
  tab = open_quietly()
  tab.click("Throw")
  tab.key_down("p")
  tab.key_repeat("p")
  tab.key_up("p")
  tab.press_in("Go on", "enter")
  expect tab.is_focused("Pause")
  tab.press("enter")
  expect tab.is_focused("Go on")
}

test "a double click on Pause or Go on does what one click does" {
  tab = open_quietly()
  tab.click("Throw")
  tab.double_click("Pause")
  wait(1s)
  tab.double_click("Go on")
  expect tab.is_visible("Pause") and tab.is_visible("Up it goes…")
}
