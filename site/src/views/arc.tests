import test_tabs { BrowserTab, css }
import ../playing { dial_values, open_phone, open_quietly, usual_dials }
import ../watching { each_scene, is_same_moment }

with test_tabs

test "the dots lie on the parabola from the hand to the knob" {
  tab = open_quietly()
  tab.type("Height", "200")
  tab.type("Reach", "400")
  for place in [1, 15, 43] {
    dot = css(".dot:nth-of-type({place})")
    x = tab.attribute(dot, "cx")?.to_float() else panic("a dot has a center")
    y = tab.attribute(dot, "cy")?.to_float() else panic("a dot has a center")

    // The hand is at (-336, 132), and the knob is 240 pixels up and to the right of it.
    expect y.is_near(-108.0 + (x + 96.0) * (x + 96.0) / 240.0, 0.01)
  }
}

test "the ghosts stand a third and two thirds of the way to the beam" {
  tab = open_quietly()
  tab.type("Spin", "0")
  start = tab.bounding_box(css(".object")).x
  distance = tab.bounding_box(css(".stage")).width * 336.0 / 1080.0
  for third in 1..=2 {
    ghost = tab.bounding_box(css(".ghost-pose:nth-of-type({third})"))
    expect ((ghost.x - start) / distance).is_near(F64(third) / 3.0, 0.03)
  }
}

test "each ghost is turned as the object will be when it gets there" {
  scene = each_scene()
  at_beam = scene.flight.throw.seconds_to_beam()
  expect is_same_moment(scene.moment_of_solid(".ghost-pose:nth-of-type(1)"), at_beam * 0.33)
  expect is_same_moment(scene.moment_of_solid(".ghost-pose:nth-of-type(2)"), at_beam * 0.66)
}

// Swipes up from a point of the stage, and says whether the page scrolled.
fn swipe_scrolls(tab: BrowserTab, x: F64, y: F64) -> Bool {
  tab.finger_down(css(".stage"), x, y)
  top = tab.bounding_box(css(".bench")).y
  tab.finger_move(css(".stage"), x, y - 72.0)
  tab.finger_up()
  tab.bounding_box(css(".bench")).y < top
}

test "a finger on the wallpaper scrolls the page, and one on the knob drags it" {
  tab = open_phone(667, 375)
  expect swipe_scrolls(tab, 320, 50) and dial_values(tab) == usual_dials
  expect not swipe_scrolls(tab, 0, 0) and dial_values(tab) == "170 560 0 0 20"
}

// The knob starts at the stage's origin, and can be taken hold of from 53 units away. A finger has
// some width, so the browser may count one that lands just outside that as being on it.
test "wherever a swipe starts on the stage, it either drags the knob or scrolls, and never both" {
  set_time_limit(120s)
  (width, height) = each((667, 375), (390, 700))
  tab = open_phone(width, height)
  for x in [-340.0, -110.0, -46.0, 0.0, 62.0, 400.0] {
    for y in [-120.0, 0.0, 46.0, 62.0, 215.0] {
      has_scrolled = swipe_scrolls(tab, x, y)
      expect has_scrolled == (dial_values(tab) == usual_dials)
      expect has_scrolled == (x.hypot(y) > 53.0) or 53.0 < x.hypot(y) < 84.0
      if not has_scrolled { tab.reload() }
      tab.scroll_by(css(".stage"), 0, -2000)
    }
  }
}

// The stage's coordinates for a distance in the window's pixels.
fn in_units(tab: BrowserTab, pixels: F64) -> F64 {
  pixels * 1080.0 / tab.bounding_box(css(".stage")).width
}

test "the knob doesn't jump when it's grabbed off center" {
  tab = open_quietly()
  tab.resize(1280, 800)
  tab.point_at(css(".stage"), 0, in_units(tab, 30))
  tab.pointer_down()
  tab.point_at(css(".stage"), in_units(tab, 1), in_units(tab, 30))
  tab.pointer_up()
  expect dial_values(tab) == "110 562 0 0 20"
}

// A unit of the stage is 1/1.2 cm of Height, and twice that of Reach.
test "wherever it's grabbed, the knob moves as far as the pointer does, within its limits" {
  set_time_limit(120s)
  tab = open_quietly()
  tab.resize(each(390, 1280), 800)
  for (x, y) in [(0.0, 0.0), (40.0, 0.0), (-28.0, 28.0), (5.0, -40.0)] {
    tab.type("Height", "200")
    tab.type("Reach", "400")
    tab.point_at(css(".stage"), -96.0 + x, -108.0 + y)
    tab.pointer_down()
    for (right, down, dials) in [
      (0.0, 0.0, "200 400"), (12.0, 0.0, "200 420"), (-60.0, 36.0, "170 300"),
      (300.0, -90.0, "260 600"), (-200.0, 250.0, "60 240"), (6.0, -6.0, "205 410"),
    ] {
      tab.point_at(css(".stage"), -96.0 + x + right, -108.0 + y + down)
      expect dial_values(tab) == "{dials} 0 0 20"
    }

    tab.pointer_up()
  }
}

test "the knob follows only the finger that holds it" {
  tab = open_phone(667, 375)
  tab.finger_down(css(".stage"), 0, 0)
  tab.finger_down(css(".stage"), 300, 100, finger: 2)
  tab.finger_move(css(".stage"), 300, 40, finger: 2)
  expect dial_values(tab) == usual_dials
  tab.finger_up(finger: 2)
  tab.finger_move(css(".stage"), 0, -72)
  expect dial_values(tab) == "170 560 0 0 20"
}

test "the knob follows a drag, until it's let go" {
  tab = open_quietly()
  tab.point_at(css(".stage"), 0, 0)
  tab.pointer_down()
  tab.point_at(css(".stage"), -60, -120)
  tab.pointer_up()
  tab.point_at(css(".stage"), -200, 50)
  expect tab.value("Height") == "210" and tab.value("Reach") == "460"
}

test "a finger that drags the knob past the legal limits stops at them" {
  tab = open_quietly()
  tab.finger_down(css(".stage"), 0, 0)
  tab.finger_move(css(".stage"), 400, -245)
  tab.finger_up()
  expect tab.value("Height") == "260" and tab.value("Reach") == "600"
}

test "a drag that a throw interrupts doesn't stay stuck to the pointer" {
  tab = open_quietly()
  tab.point_at(css(".stage"), 0, 0)
  tab.pointer_down()
  tab.press("t")
  tab.point_at(css("h1"), 5, 5)
  tab.pointer_up()
  tab.press("t")
  tab.point_at(css(".stage"), -60, -120)
  expect tab.value("Height") == "110" and tab.value("Reach") == "560"
}
