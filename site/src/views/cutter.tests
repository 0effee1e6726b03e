import test_tabs { becomes_true, css, open_tab, wait }
import ../playing { choose }
import ../rules/commissions { book }

with test_tabs

test "hints give away the pose, then the arc and axis, and then the spin" {
  tab = open_tab("/")
  choose(tab, "The Llama")
  expect tab.count(css(".cutters-pose")) == 0
  tab.click("Show me the pose")
  expect tab.count(css(".cutters-pose")) == 1
  expect tab.texts(css(".reading")) == ["110 cm", "560 cm", "0°", "0°", "20 rpm forward"]
  tab.click("Copy the arc and axis")
  expect tab.texts(css(".reading")) == ["130 cm", "500 cm", "30° left", "50° up", "20 rpm forward"]
  tab.click("Copy the whole throw")
  expect tab.value("Spin") == "36"

  // The object is caught by the flash in the very pose that was shown.
  shown = tab.attribute(css(".cutters-pose path:last-child"), "d")
  tab.click("Throw")
  expect becomes_true(5s, () => tab.is_visible("Flash!"))
  expect tab.attribute(css(".object path:last-child"), "d") == shown
}

test "the whole book can be played through, and hints cost nothing" {
  set_time_limit(120s)
  tab = open_tab("/")
  for commission in book {
    expect tab.texts(css(".caption")) == [commission.title]
    for step in [
      "Show me the pose",
      "Copy the arc and axis",
      "Copy the whole throw",
      "Throw",
      "Skip ahead",
    ] {
      tab.click(step)
    }

    expect tab.texts(css(".verdict p")) == ["100% overlap", "I couldn’t tell them apart!"]
    tab.click("Next profile")
  }

  expect tab.texts(css(".tally")) == ["36 of 36 stars"]
}

test "the cutter points out a flip" {
  tab = open_tab("/")
  choose(tab, "The Garden Gnome")
  for step in ["Show me the pose", "Copy the arc and axis", "Copy the whole throw", "Throw"] {
    tab.click(step)
  }

  wait(3200ms)
  expect tab.is_visible("Flash! Did you see it flip?")
}
