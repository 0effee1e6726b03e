import test_tabs { BrowserTab, css, wait }
import ../playing { choose, open_quietly, throw_with_spin }
import ../rules/throws { Throw }
import ../watching { Scene, each_scene, is_same_moment }

with test_tabs

// Throws, and gives the moment that each frame shows until the object is back in the hand.
fn watch_object(scene: Scene) -> List<F64> {
  var moments = List<F64>()
  scene.tab.click("Throw")
  while scene.tab.count(css(".object.held")) == 0 {
    expect moments.size < 100
    moments.push(scene.moment_of_solid(".object") else panic("the object has left its flight"))
    wait(100ms)
  }

  moments
}

test "the object flies from the hand, waits in the beam, and goes on to the cushions" {
  set_time_limit(120s)
  scene = each_scene()
  moments = watch_object(scene)
  (at_beam, landed) = (scene.flight.throw.seconds_to_beam(), scene.flight.throw.seconds_to_land())
  expect moments == moments.sorted()
  expect is_same_moment(moments.first(), 0.0) and is_same_moment(moments.last(), landed)
  expect moments.count(moment => 0.01 < moment < at_beam - 0.01) >= 3
  expect moments.count(moment => is_same_moment(moment, at_beam)) >= 3
  expect moments.count(moment => at_beam + 0.01 < moment < landed - 0.01) >= 3
  expect is_same_moment(scene.moment_of_solid(".object"), 0.0)
}

test "an object that misses the beam doesn't stop until it has landed" {
  scene = Scene("The High Kick", :boot, Throw { height: 260 })
  moments = watch_object(scene)
  landed = scene.flight.throw.seconds_to_land()
  for i in 1..moments.size {
    expect moments[i] > moments[i - 1] or is_same_moment(moments[i], landed)
  }

  expect is_same_moment(moments.first(), 0.0) and is_same_moment(moments.last(), landed)
}

// Everything that a player would take for a flash or a cutout.
table Sign | selector: Str {
  halo     | ".flash"
  glare    | ".glare.flashing"
  lantern  | "g.flashing"
  edge     | ".edge"
  scissors | ".scissors"
  cutout   | ".cutout"
}

const one_throw: List<Text> = ["", "halo glare lantern edge", "", "scissors", "cutout"]

fn signs(tab: BrowserTab) -> Text {
  Sign.all.flat_map(sign => List<Text>.filled(tab.count(css(sign.selector)), sign.name)).join(" ")
}

// What shows now, and after each change in the frames that follow.
fn watch_signs(tab: BrowserTab, frames: Int) -> List<Text> {
  var seen: List<Text> = [signs(tab)]
  for _ in 0..frames {
    wait(100ms)
    now = signs(tab)
    if seen.last() != now { seen.push(now) }
  }

  seen
}

test "the player sees one flash and then one cutout for each throw, and nothing more" {
  set_time_limit(120s)
  tab = open_quietly()
  tab.set_frame_rate(10)
  expect watch_signs(tab, 5) == [""]
  for count in 1..=2 {
    tab.click("Throw")
    expect watch_signs(tab, 60) == one_throw
    expect tab.count(css(".cuttings li")) == count
  }

  tab.click("Go back to cutout 1, 34%")
  expect watch_signs(tab, 10) == ["cutout"]
}

test "a profile opens with only its best cutout, and its next throw has one flash and one more" {
  set_time_limit(120s)
  tab = open_quietly()
  tab.set_frame_rate(10)
  throw_with_spin(tab, -35)
  tab.reload()
  choose(tab, "The High Kick")
  expect watch_signs(tab, 20) == ["cutout"]
  tab.type("Spin", "-36")
  tab.click("Throw")
  expect watch_signs(tab, 60) == one_throw and tab.count(css(".cuttings li")) == 2
}

test "skipping ahead, from any phase, goes straight to the one cutout" {
  set_time_limit(120s)
  tab = open_quietly()
  tab.set_frame_rate(10)
  for i, frames in [5, 14, 20, 30, 40] {
    tab.click("Throw")
    expect watch_signs(tab, frames) == one_throw[..=i]
    tab.click("Skip ahead")
    expect watch_signs(tab, 20) == ["cutout"] and tab.count(css(".cuttings li")) == i + 1
  }
}

test "nothing lights up for a miss" {
  set_time_limit(120s)
  tab = open_quietly()
  tab.set_frame_rate(10)
  tab.type("Height", "211")
  tab.click("Throw")
  expect watch_signs(tab, 50) == [""] and tab.is_visible("No flash")
}

test "a step over the beam lights one flash, and nothing does when the object passes again" {
  set_time_limit(120s)
  tab = open_quietly()
  tab.set_frame_rate(10)
  for key in ["t", "p"] { tab.press(key) }
  for _ in 0..9 { tab.press(".") }
  expect watch_signs(tab, 5) == [""]
  tab.press(".")
  expect watch_signs(tab, 10) == one_throw[1..=2]
  for key in [",", ",", ".", ".", ",", ",", ","] {
    tab.press(key)
    expect signs(tab) == ""
  }

  tab.press("p")
  expect watch_signs(tab, 40) == one_throw[2..] and tab.count(css(".cuttings li")) == 1
}

test "a pause holds the flash lit, and a step either way ends it for good" {
  set_time_limit(120s)
  tab = open_quietly()
  tab.set_frame_rate(10)
  tab.press("t")
  expect watch_signs(tab, 14) == one_throw[..=1]
  tab.press("p")
  expect watch_signs(tab, 10) == one_throw[1..=1]
  for key in [each(",", "."), "p"] { tab.press(key) }
  expect watch_signs(tab, 40) == one_throw[2..] and tab.count(css(".cuttings li")) == 1
}

test "a step's flash doesn't outlast a skip, or light the next throw" {
  tab = open_quietly()
  for key in ["t", "p"] + List.filled(10, ".") { tab.press(key) }
  for shown in ["halo glare lantern edge", "cutout", ""] {
    expect signs(tab) == shown
    tab.press("t")
  }
}

test "a throw waits while its tab is hidden, and still gives one cutout" {
  tab = open_quietly()
  tab.click("Throw")
  wait(200ms)
  tab.hide()
  wait(1m)
  tab.show()
  wait(200ms)
  expect tab.is_visible("Up it goes…")
  wait(10s)
  expect tab.count(css(".cuttings li")) == 1
}
