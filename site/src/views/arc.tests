import test_tabs { css }
import ../playing { open_quietly }
import ../watching { each_scene, is_same_moment }

with test_tabs

test "the dots lie on the parabola from the hand to the knob" {
  tab = open_quietly()
  tab.type("Height", "200")
  tab.type("Reach", "400")
  for place in [1, 15, 43] {
    dot = css(".dot:nth-of-type({place})")
    x = tab.attribute(dot, "cx")?.to_float() else panic("a dot has a center")
    y = tab.attribute(dot, "cy")?.to_float() else panic("a dot has a center")

    // The hand is at (-336, 132), and the knob is 240 pixels up and to the right of it.
    expect y.is_near(-108.0 + (x + 96.0) * (x + 96.0) / 240.0, 0.01)
  }
}

test "the ghosts stand a third and two thirds of the way to the beam" {
  tab = open_quietly()
  tab.type("Spin", "0")
  start = tab.bounding_box(css(".object")).x
  distance = tab.bounding_box(css(".stage")).width * 336.0 / 900.0
  for third in 1..=2 {
    ghost = tab.bounding_box(css(".ghost-pose:nth-of-type({third})"))
    expect ((ghost.x - start) / distance).is_near(F64(third) / 3.0, 0.03)
  }
}

test "each ghost is turned as the object will be when it gets there" {
  scene = each_scene()
  at_beam = scene.flight.throw.seconds_to_beam()
  expect is_same_moment(scene.moment_of_solid(".ghost-pose:nth-of-type(1)"), at_beam * 0.33)
  expect is_same_moment(scene.moment_of_solid(".ghost-pose:nth-of-type(2)"), at_beam * 0.66)
}
