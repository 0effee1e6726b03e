// What's read from an album that's damaged, or that an earlier release saved. For storage that's
// slow or refused, see test/late_storage.py.
import json
import test_tabs { css, open_tab }
import ./playing {
  choose, dial_values, open_quietly, standings, store_attempt, throw_with_spin, usual_dials,
}
import ./rules/albums { Best }
import ./rules/commissions { book }
import ./rules/throws { Throw }

with test_tabs

test "an album from an earlier release is carried on with, and left as it was" {
  tab = open_quietly()
  album = `{"bests": {"The High Kick": {"throw": {"spin": -35}, "score": 89}}}`
  tab.store(:local, "album", album)
  tab.reload()
  expect tab.texts(css(".caption")) == ["The Last Drop"]
  throw_with_spin(tab, 53)
  tab.reload()
  expect tab.texts(css(".tally")) == ["5 of 36 stars"] and tab.stored(:local, "album") == album
}

test "a real throw in an earlier release's album keeps its score, whatever it would earn today" {
  tab = open_quietly()
  tab.store(:local, "album", `{"bests": {"The High Kick": {"throw": {}, "score": 90}}}`)
  tab.reload()
  expect tab.texts(css(".tally")) == ["2 of 36 stars"] and standings(tab)[0] == "90%"
  choose(tab, "The High Kick")
  expect tab.texts(css(".seal text")) == ["34%"] and dial_values(tab) == usual_dials
}

test "a record that can't be read costs the album only that throw" {
  tab = open_quietly()
  for spin in [-35, -36] { throw_with_spin(tab, spin) }
  tab.store_file("attempts/100/The High Kick", "torn".bytes)
  tab.reload()
  expect tab.texts(css(".tally")) == ["2 of 36 stars"]
}

test "an old entry with an impossible score gives no stars, and a real throw then earns them" {
  tab = open_quietly()
  tab.store(:local, "album", `{"bests": {"The High Kick": {"throw": {}, "score": 900}}}`)
  tab.reload()
  expect tab.texts(css(".tally")) == ["0 of 36 stars"]
  throw_with_spin(tab, -36)
  expect tab.texts(css(".tally")) == ["3 of 36 stars"]
}

test "one bad entry doesn't hide the rest of an earlier release's album" {
  tab = open_quietly()
  album = `{"bests": {"The High Kick": {"throw": {"spin": -35}, "score": 89}, `
    + `"The Last Drop": {"throw": {"spin": 500}, "score": 50}}}`
  tab.store(:local, "album", album)
  tab.reload()
  expect tab.texts(css(".tally")) == ["2 of 36 stars"]
  expect standings(tab) == ["89%"] + List<Text>.filled(11, "Not tried")
  choose(tab, "The High Kick")
  expect tab.value("Spin") == "-35"
  throw_with_spin(tab, -36)
  expect tab.stored(:local, "album") == album and tab.stored_keys(:local) == ["album", "sound"]
}

const bad_entries: List<Text> = [
  `{"throw": {"height": 59}, "score": 90}`,
  `{"throw": {"tilt": 1.5}, "score": 90}`,
  `{"throw": {"spin": 1e999}, "score": 90}`,
  `{"throw": {}, "score": 101}`,
  `{"throw": {}, "score": "90"}`,
  `{"throw": {}, "score": 90, "score": []}`,
  `{"throw": null, "score": 90}`,
  `{"throw": {}}`,
  `[[90]]`,
  `"\ud800"`,
  `null`,
]

test "however an old album's entries are damaged, and wherever, just those are left out" {
  set_time_limit(120s)
  tab = open_quietly()
  tab.click("Album")
  for turn, bad_entry in bad_entries {
    scores = List.filled_by(book.size, place => if (place + turn) % 5 == 0 {
      none
    } else {
      some(70 + place)
    })

    var entries = List<Text>()
    for place, score in scores {
      entry = score.map(percent => json.fill(`{"throw": {}, "score": ?}`, percent)) else bad_entry
      entries.push("\"{book[place].title}\": {entry}")
    }

    tab.store(:local, "album", `{"bests": {` + entries.join(", ") + "}}")
    expect standings(tab)
      == scores.map(score => score.map(percent => "{percent}%") else "Not tried")
  }
}

test "a saved throw that misses the beam isn't brought back" {
  tab = open_quietly()
  store_attempt(tab, "The High Kick", Throw { height: 260, spin: -36 }, 50)
  tab.reload()
  expect dial_values(tab) == usual_dials and tab.count(css(".cutout, .cuttings li, .score")) == 0
}

test "a miss in an earlier release's album counts as no entry, and a real throw takes its place" {
  tab = open_quietly()
  album = `{"bests": {"The High Kick": {"throw": {"height": 260}, "score": 100}, `
    + `"The Last Drop": {"throw": {"spin": 53}, "score": 100}}}`
  tab.store(:local, "album", album)
  tab.reload()
  expect tab.texts(css(".caption, .tally")) == ["3 of 36 stars", "The High Kick"]
  expect standings(tab)[..2] == ["Not tried", "100%"]
  throw_with_spin(tab, -35)
  expect tab.texts(css(".seal text, .tally")) == ["5 of 36 stars", "89%"]
  tab.reload()
  choose(tab, "The High Kick")
  expect tab.value("Spin") == "-35" and tab.texts(css(".seal text")) == ["89%"]
  expect tab.count(css(".cutout")) == 1 and tab.stored(:local, "album") == album
}

test "a miss in today's album counts as no entry, and a real throw of its score takes its place" {
  tab = open_quietly()
  store_attempt(tab, "The High Kick", Throw { height: 260 }, 100)
  tab.reload()
  expect tab.texts(css(".tally")) == ["0 of 36 stars"]
  throw_with_spin(tab, -36)
  expect tab.texts(css(".seal text, .tally")) == ["3 of 36 stars", "100%"]
  tab.reload()
  choose(tab, "The High Kick")
  expect tab.value("Spin") == "-36" and tab.texts(css(".seal text")) == ["100%"]
  expect tab.count(css(".cutout")) == 1
}

test "wherever a miss is saved, and whatever its score, the album has the best real throw" {
  set_time_limit(120s)
  miss = each(Throw { height: 260 }, Throw { reach: 240 })
  is_from_earlier_release = each(false, true)
  for score in [50, 89, 100] {
    tab = open_tab("/", browser: "{score}")
    tab.store(:local, "sound", "false")
    store_attempt(tab, "The High Kick", Throw { spin: -33 }, 73)
    if is_from_earlier_release {
      best = Best { throw: miss, score }
      tab.store(:local, "album", json.fill(`{"bests": {"The High Kick": ?}}`, best))
    } else {
      store_attempt(tab, "The High Kick", miss, score)
    }

    tab.reload()
    expect standings(tab)[0] == "73%" and dial_values(tab) == "110 560 0 0 -33"
    throw_with_spin(tab, -35)
    tab.reload()
    choose(tab, "The High Kick")
    expect standings(tab)[0] == "89%" and dial_values(tab) == "110 560 0 0 -35"
  }
}
