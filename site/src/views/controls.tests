import test_tabs { css, wait }
import ../playing { open_quietly }

with test_tabs

test "the dials say what they're set to, and what will come of it" {
  tab = open_quietly()
  expect tab.texts(css(".reading")) == ["110 cm", "560 cm", "0°", "0°", "20 rpm"]
  for (dial, value) in [
    ("Height", "200"), ("Reach", "400"), ("Swing", "-30"), ("Tilt", "45"), ("Spin", "-90"),
  ] {
    tab.type(dial, value)
  }

  expect tab.texts(css(".reading")) == ["200 cm", "400 cm", "30° left", "45° up", "90 rpm back"]

  // It peaks after 0.639 s and 2 m, and the beam is 2.8 m away. By then it has dropped 32 cm.
  expect tab.texts(css(".arc .note")) == ["0.89 s to the beam."]
  expect tab.texts(css(".spin .note")) == ["About 1.34 turns on the way."]
  expect tab.attribute(css(".handle"), "transform") == "translate(-96 -108)"
  expect tab.attribute(css(".crossing"), "cy") == "-70"
}

test "a nudge moves a dial by one, and stops at its end" {
  tab = open_quietly()
  tab.type("Spin", "119")
  for _ in 0..3 { tab.click("Increase spin") }
  expect tab.value("Spin") == "120"
  tab.click("Decrease spin")
  expect tab.value("Spin") == "119"
}

test "an arc that misses the beam is warned of, and gives no flash and no cutout" {
  (dial, value, way) = each(("Height", "260", "over"), ("Reach", "240", "under"))
  tab = open_quietly()
  tab.type(dial, value)
  expect tab.is_visible("This arc goes {way} the beam.")
  tab.click("Throw")
  always(() => tab.count(css(".flash, .scissors, .cutout")) == 0, () => wait(5s))
  expect tab.texts(css(".verdict p"))
    == ["No flash", "It went {way} the beam, so there’s nothing to cut."]
}

test "moving a dial can't steer a throw that's in the air" {
  tab = open_quietly()
  tab.type("Spin", "-36")
  tab.click("Throw")
  wait(300ms)
  tab.type("Spin", "80")
  tab.click("Skip ahead")
  expect tab.texts(css(".score")) == ["100% overlap"]
  expect tab.attribute(css(".cutout"), "d") == tab.attribute(css(".profile"), "d")
}

test "a double click throws once, and doesn't skip" {
  tab = open_quietly()
  tab.double_click("Throw")
  expect tab.is_visible("Up it goes…")
}

test "a trick's button sets both of the axis's dials" {
  tab = open_quietly()
  tab.click("Pirouette")
  expect tab.texts(css(".axis .reading")) == ["0°", "90° up"]
  tab.click("Somersault")
  expect tab.texts(css(".axis .reading")) == ["90° right", "0°"]
  expect tab.texts(css(".tricks [aria-pressed=true]")) == ["Somersault"]
}
