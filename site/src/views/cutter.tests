import test_tabs { becomes_true, css, wait }
import ../playing { choose, copy_the_cutter, open_quietly }

with test_tabs

test "hints give away the pose, then the arc and axis, and then the spin" {
  tab = open_quietly()
  choose(tab, "The Llama")
  expect tab.count(css(".cutters-pose")) == 0
  tab.click("Show me the pose")
  expect tab.count(css(".cutters-pose")) == 1
  expect tab.texts(css(".reading")) == ["110 cm", "560 cm", "0°", "0°", "20 rpm"]
  tab.click("Copy the arc and axis")
  expect tab.texts(css(".reading")) == ["130 cm", "500 cm", "30° left", "50° up", "20 rpm"]
  tab.click("Copy the whole throw")
  expect tab.value("Spin") == "36"

  // The object is caught by the flash in the very pose that was shown.
  shown = tab.attribute(css(".cutters-pose path:last-child"), "d")
  tab.click("Throw")
  expect becomes_true(5s, () => tab.is_visible("Flash!"))
  expect tab.attribute(css(".object path:last-child"), "d") == shown
}

test "a double click takes one hint, and leaves the player's arc alone" {
  tab = open_quietly()
  tab.type("Height", "150")
  tab.double_click("Show me the pose")
  expect tab.value("Height") == "150" and tab.is_visible("Copy the arc and axis")
}

test "the cutter points out a flip" {
  tab = open_quietly()
  choose(tab, "The Garden Gnome")
  copy_the_cutter(tab)
  tab.click("Throw")
  wait(3200ms)
  expect tab.is_visible("Flash! Did you see it flip?")
}
