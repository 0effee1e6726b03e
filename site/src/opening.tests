// What a profile opens with.
import json
import test_tabs { BrowserTab, css, open_tab, wait }
import ./playing {
  choose, cuttings, dial_values, open_quietly, standings, store_attempt, throw_with_spin,
  usual_dials,
}
import ./rules/albums { Best }
import ./rules/commissions { book }
import ./rules/throws { Throw }

with test_tabs

fn is_still(tab: BrowserTab) -> Bool {
  tab.count(css(".flash, .flashing, .shadow, .scissors")) == 0 and tab.is_visible("Throw")
}

test "a profile opens with its best throw, whose cutout can be picked up later" {
  set_time_limit(120s)
  tab = open_quietly()
  tab.set_frame_rate(10)
  for spin in [-35, -37, 20] { throw_with_spin(tab, spin) }
  expect cuttings(tab) == ["34%", "89%", "89%"]
  outline = tab.attribute(css(".cuttings li:last-child .red"), "d")
  tab.reload()
  expect tab.texts(css(".caption")) == ["The Last Drop"] and dial_values(tab) == usual_dials
  expect tab.count(css(".cutout, .cuttings li")) == 0
  always(
    () => is_still(tab),
    () => {
      choose(tab, "The High Kick")
      wait(5s)
    },
  )

  expect dial_values(tab) == "110 560 0 0 -35" and tab.attribute(css(".cutout"), "d") == outline
  expect tab.texts(css(".score")) == ["89% overlap"] and tab.count(css(".score .won")) == 2
  expect cuttings(tab) == ["89%"] and tab.is_visible("Next profile")
  throw_with_spin(tab, -36)
  expect tab.texts(css(".score")) == ["100% overlap"] and cuttings(tab) == ["100%", "89%"]
  tab.click("Go back to cutout 1, 89%")
  expect dial_values(tab) == "110 560 0 0 -35" and tab.texts(css(".score")) == ["89% overlap"]
}

test "a reload brings back the best throw, and not the last one or the hints" {
  tab = open_quietly()
  throw_with_spin(tab, -33)
  tab.type("Height", "260")
  throw_with_spin(tab, -33)
  tab.click("Show me the pose")
  saved = tab.stored_file("attempts/73/The High Kick")
  tab.reload()
  always(() => is_still(tab), () => wait(5s))
  expect tab.texts(css(".caption")) == ["The High Kick"] and dial_values(tab) == "110 560 0 0 -33"
  expect tab.texts(css(".seal text")) == ["73%"] and cuttings(tab) == ["73%"]
  expect not tab.is_visible("Next profile") and tab.is_visible("Show me the pose")
  expect saved is not none and tab.stored_file("attempts/73/The High Kick") == saved
}

test "Next profile opens with all five dials of its best throw, even in the middle of a throw" {
  tab = open_quietly()
  throw_with_spin(tab, -36)
  if each(false, true) { tab.click("Throw") }
  store_attempt(
    tab,
    "The Last Drop",
    Throw { height: 140, reach: 480, swing: 40, tilt: -9, spin: 3 },
    40,
  )
  tab.click("Next profile")
  always(() => is_still(tab), () => wait(5s))
  expect dial_values(tab) == "140 480 40 -9 3" and tab.count(css(".cutout, .cuttings li")) == 2
}

test "the cutout has today's score, and the album keeps the one that was saved" {
  (spin, saved, today, has_star) = each((-36, 60, 100, true), (20, 90, 34, false))
  tab = open_quietly()
  store_attempt(tab, "The High Kick", Throw { spin }, saved)
  choose(tab, "The Llama")
  choose(tab, "The High Kick")
  expect tab.texts(css(".score")) == ["{today}% overlap"]
  expect tab.is_visible("Next profile") == has_star
  expect tab.stored_file("attempts/{today}/The High Kick") is none
  expect standings(tab).first() == "{saved}%"
}

test "Next profile moves on from the last profile, whose star the album doesn't know of" {
  tab = open_quietly()
  for place, commission in book {
    store_attempt(tab, commission.title, commission.throw, if place == 3 { 74 } else { 100 })
  }

  tab.reload()
  expect tab.texts(css(".caption")) == [book[3].title]
  tab.click("Next profile")
  expect tab.has_text(css(".caption"), "Stranger No.") and dial_values(tab) == usual_dials
}

test "a saved throw that misses the beam isn't brought back" {
  tab = open_quietly()
  store_attempt(tab, "The High Kick", Throw { height: 260, spin: -36 }, 50)
  tab.reload()
  expect dial_values(tab) == usual_dials and tab.count(css(".cutout, .cuttings li, .score")) == 0
}

test "a save from another tab moves no dial and adds no cutout, until the profile is next opened" {
  set_time_limit(120s)
  (tab, other) = (open_quietly(), open_quietly())
  if each(false, true) { throw_with_spin(tab, -33) }
  before = (dial_values(tab), cuttings(tab))
  throw_with_spin(other, -36)
  wait(5s)
  expect tab.texts(css(".tally")) == ["3 of 36 stars"]
  expect (dial_values(tab), cuttings(tab)) == before
  choose(tab, "The Llama")
  choose(tab, "The High Kick")
  expect dial_values(tab) == "110 560 0 0 -36" and cuttings(tab) == ["100%"]
}

test "choosing the profile that's already open keeps its dials and its cutouts" {
  tab = open_quietly()
  for spin in [-35, 20] { throw_with_spin(tab, spin) }
  choose(tab, "The High Kick")
  expect dial_values(tab) == usual_dials and cuttings(tab) == ["34%", "89%"]
}

test "a double click on Next profile doesn't skip one that opens with a star" {
  tab = open_quietly()
  store_attempt(tab, "The Last Drop", Throw { spin: 53 }, 74)
  throw_with_spin(tab, -36)
  tab.double_click("Next profile")
  expect tab.texts(css(".caption")) == ["The Last Drop"] and tab.is_visible("Next profile")
}

test "a miss in an earlier release's album counts as no entry, and a real throw takes its place" {
  tab = open_quietly()
  album = `{"bests": {"The High Kick": {"throw": {"height": 260}, "score": 100}, `
    + `"The Last Drop": {"throw": {"spin": 53}, "score": 100}}}`
  tab.store(:local, "album", album)
  tab.reload()
  expect tab.texts(css(".caption, .tally")) == ["3 of 36 stars", "The High Kick"]
  expect standings(tab)[..2] == ["Not tried", "100%"]
  throw_with_spin(tab, -35)
  expect tab.texts(css(".seal text, .tally")) == ["5 of 36 stars", "89%"]
  tab.reload()
  choose(tab, "The High Kick")
  expect tab.value("Spin") == "-35" and tab.texts(css(".seal text")) == ["89%"]
  expect tab.count(css(".cutout")) == 1 and tab.stored(:local, "album") == album
}

test "a miss in today's album counts as no entry, and a real throw of its score takes its place" {
  tab = open_quietly()
  store_attempt(tab, "The High Kick", Throw { height: 260 }, 100)
  tab.reload()
  expect tab.texts(css(".tally")) == ["0 of 36 stars"]
  throw_with_spin(tab, -36)
  expect tab.texts(css(".seal text, .tally")) == ["3 of 36 stars", "100%"]
  tab.reload()
  choose(tab, "The High Kick")
  expect tab.value("Spin") == "-36" and tab.texts(css(".seal text")) == ["100%"]
  expect tab.count(css(".cutout")) == 1
}

test "a real throw in an earlier release's album keeps its score, whatever it would earn today" {
  tab = open_quietly()
  tab.store(:local, "album", `{"bests": {"The High Kick": {"throw": {}, "score": 90}}}`)
  tab.reload()
  expect tab.texts(css(".tally")) == ["2 of 36 stars"] and standings(tab)[0] == "90%"
  choose(tab, "The High Kick")
  expect tab.texts(css(".seal text")) == ["34%"] and dial_values(tab) == usual_dials
}

test "wherever a miss is saved, and whatever its score, the album has the best real throw" {
  set_time_limit(120s)
  miss = each(Throw { height: 260 }, Throw { reach: 240 })
  is_from_earlier_release = each(false, true)
  for score in [50, 89, 100] {
    tab = open_tab("/", browser: "{score}")
    tab.store(:local, "sound", "false")
    store_attempt(tab, "The High Kick", Throw { spin: -33 }, 73)
    if is_from_earlier_release {
      best = Best { throw: miss, score }
      tab.store(:local, "album", json.fill(`{"bests": {"The High Kick": ?}}`, best))
    } else {
      store_attempt(tab, "The High Kick", miss, score)
    }

    tab.reload()
    expect standings(tab)[0] == "73%" and dial_values(tab) == "110 560 0 0 -33"
    throw_with_spin(tab, -35)
    tab.reload()
    choose(tab, "The High Kick")
    expect standings(tab)[0] == "89%" and dial_values(tab) == "110 560 0 0 -35"
  }
}
