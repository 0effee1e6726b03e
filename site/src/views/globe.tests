import test_tabs { css }
import ../playing { copy_the_cutter, dial_values, open_quietly }

with test_tabs

test "the axis follows a drag over the globe, and stops at its edge" {
  tab = open_quietly()
  tab.point_at(css(".globe"), 42, 0)
  tab.pointer_down()
  expect tab.texts(css(".axis .reading")) == ["30° right", "0°"]
  tab.point_at(css(".globe"), -95, -95)
  tab.pointer_up()
  tab.point_at(css(".globe"), 0, 0)
  expect tab.texts(css(".axis .reading")) == ["90° left", "45° up"]
  expect tab.attribute(css(".head"), "transform") == "translate(-59.4 -59.4)"
}

test "the ribbon winds the way that the object will turn, and as far" {
  tab = open_quietly()

  // That's half a second at half a turn a second, so it goes from the top round to the right.
  for (dial, value) in [("Height", "123"), ("Reach", "561"), ("Spin", "30")] {
    tab.type(dial, value)
  }

  ribbon = tab.attribute(css(".ribbon.far"), "d") else ""
  expect ribbon.starts_with("M0 -72L") and ribbon.ends_with("L70.5 0")
}

test "with no spin there's no arrowhead, until the last hint is taken again" {
  tab = open_quietly()
  copy_the_cutter(tab)
  tab.type("Height", "150")
  tab.type("Spin", "0")
  expect tab.texts(css(".spin .note")) == ["About 0.00 turns on the way."]
  expect tab.count(css(".arrowhead")) == 0
  tab.click("Copy the whole throw")
  expect dial_values(tab) == "110 560 0 0 -36" and tab.count(css(".arrowhead")) == 1
}
