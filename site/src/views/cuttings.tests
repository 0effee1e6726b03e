import test_tabs { css }
import ../playing { choose, cuttings, open_quietly, throw_with_spin }

with test_tabs

test "each throw through the beam adds one cutout, and a miss adds none" {
  tab = open_quietly()
  for spin in [20, -35, -32] { throw_with_spin(tab, spin) }
  tab.type("Height", "260")
  throw_with_spin(tab, 0)
  expect cuttings(tab) == ["66%", "89%", "34%"]
  expect tab.count(css(".cutout")) == 0
}

test "picking up a cutout brings back its throw and its score, until the next throw" {
  tab = open_quietly()
  for spin in [-35, 20] { throw_with_spin(tab, spin) }
  tab.click("Go back to cutout 1, 89%")
  expect tab.value("Spin") == "-35" and tab.texts(css(".score")) == ["89% overlap"]
  expect tab.attribute(css(".cutout"), "d") == tab.attribute(css("li:last-child .red"), "d")
  expect tab.is_visible("A fine likeness! Next star at 95%.")
  expect tab.texts(css("[aria-current=true] span")) == ["89%"]
  throw_with_spin(tab, -36)
  expect tab.texts(css("[aria-current=true] span")) == ["100%"]
  expect tab.texts(css(".score")) == ["100% overlap"]
}

test "cutouts don't follow the player to another profile" {
  tab = open_quietly()
  throw_with_spin(tab, 20)
  tab.click("Go back to cutout 1, 34%")
  choose(tab, "The High Kick")
  expect tab.count(css(".cuttings li, .cutout")) == 2
  choose(tab, "The Llama")
  expect tab.count(css(".cuttings li, .cutout")) == 0
}

test "no cutout can be picked up in the middle of a throw" {
  tab = open_quietly()
  throw_with_spin(tab, 20)
  expect tab.is_enabled("Go back to cutout 1, 34%")
  tab.click("Throw")
  expect tab.is_disabled("Go back to cutout 1, 34%")
}

test "the seal and each small picture go with their own cutout" {
  tab = open_quietly()
  for (spin, score) in [(20, "34%"), (-35, "89%"), (-32, "66%")] {
    throw_with_spin(tab, spin)
    expect tab.texts(css(".seal text")) == [score]
    for (small, large) in [(".red", ".cutout"), (".black", ".profile")] {
      expect tab.attribute(css("li:first-child {small}"), "d") == tab.attribute(css(large), "d")
    }
  }
}
