// What a profile opens with.
import test_tabs { BrowserTab, css, wait }
import ./playing {
  choose, cuttings, dial_values, open_quietly, standings, store_attempt, throw_with_spin,
  usual_dials,
}
import ./rules/throws { Throw }

with test_tabs

fn is_still(tab: BrowserTab) -> Bool {
  tab.count(css(".flash, .flashing, .shadow, .scissors")) == 0 and tab.is_visible("Throw")
}

test "a profile opens with its best throw, whose cutout can be picked up later" {
  set_time_limit(120s)
  tab = open_quietly()
  tab.set_frame_rate(10)
  for spin in [-35, -37, 20] { throw_with_spin(tab, spin) }
  expect cuttings(tab) == ["34%", "89%", "89%"]
  outline = tab.attribute(css(".cuttings li:last-child .red"), "d")
  tab.reload()
  expect tab.texts(css(".caption")) == ["The Last Drop"] and dial_values(tab) == usual_dials
  expect tab.count(css(".cutout, .cuttings li")) == 0
  always(
    () => is_still(tab),
    () => {
      choose(tab, "The High Kick")
      wait(5s)
    },
  )

  expect dial_values(tab) == "110 560 0 0 -35" and tab.attribute(css(".cutout"), "d") == outline
  expect tab.texts(css(".score")) == ["89% overlap"] and tab.count(css(".score .won")) == 2
  expect cuttings(tab) == ["89%"] and tab.is_visible("Next profile")
  throw_with_spin(tab, -36)
  expect tab.texts(css(".score")) == ["100% overlap"] and cuttings(tab) == ["100%", "89%"]
  tab.click("Go back to cutout 1, 89%")
  expect dial_values(tab) == "110 560 0 0 -35" and tab.texts(css(".score")) == ["89% overlap"]
}

test "a reload brings back the best throw, and not the last one or the hints" {
  tab = open_quietly()
  throw_with_spin(tab, -33)
  tab.type("Height", "260")
  throw_with_spin(tab, -33)
  tab.click("Show me the pose")
  saved = tab.stored_file("attempts/73/The High Kick")
  tab.reload()
  always(() => is_still(tab), () => wait(5s))
  expect tab.texts(css(".caption")) == ["The High Kick"] and dial_values(tab) == "110 560 0 0 -33"
  expect tab.texts(css(".seal text")) == ["73%"] and cuttings(tab) == ["73%"]
  expect not tab.is_visible("Next profile") and tab.is_visible("Show me the pose")
  expect saved is not none and tab.stored_file("attempts/73/The High Kick") == saved
}

test "Next profile opens with all five dials of its best throw, even in the middle of a throw" {
  tab = open_quietly()
  throw_with_spin(tab, -36)
  if each(false, true) { tab.click("Throw") }
  store_attempt(
    tab,
    "The Last Drop",
    Throw { height: 140, reach: 480, swing: 40, tilt: -9, spin: 3 },
    40,
  )
  tab.click("Next profile")
  always(() => is_still(tab), () => wait(5s))
  expect dial_values(tab) == "140 480 40 -9 3" and tab.count(css(".cutout, .cuttings li")) == 2
}

test "the cutout has today's score, and the album keeps the one that was saved" {
  (spin, saved, today, has_star) = each((-36, 60, 100, true), (20, 90, 34, false))
  tab = open_quietly()
  store_attempt(tab, "The High Kick", Throw { spin }, saved)
  choose(tab, "The Llama")
  choose(tab, "The High Kick")
  expect tab.texts(css(".score")) == ["{today}% overlap"]
  expect tab.is_visible("Next profile") == has_star
  expect tab.stored_file("attempts/{today}/The High Kick") is none
  expect standings(tab).first() == "{saved}%"
}

test "a save from another tab moves no dial and adds no cutout, until the profile is next opened" {
  set_time_limit(120s)
  (tab, other) = (open_quietly(), open_quietly())
  if each(false, true) { throw_with_spin(tab, -33) }
  before = (dial_values(tab), cuttings(tab))
  throw_with_spin(other, -36)
  wait(5s)
  expect tab.texts(css(".tally")) == ["3 of 36 stars"]
  expect (dial_values(tab), cuttings(tab)) == before
  choose(tab, "The Llama")
  choose(tab, "The High Kick")
  expect dial_values(tab) == "110 560 0 0 -36" and cuttings(tab) == ["100%"]
}

test "choosing the profile that's already open keeps its dials and its cutouts" {
  tab = open_quietly()
  for spin in [-35, 20] { throw_with_spin(tab, spin) }
  choose(tab, "The High Kick")
  expect dial_values(tab) == usual_dials and cuttings(tab) == ["34%", "89%"]
}
