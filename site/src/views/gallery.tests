import json
import test_tabs { css, role, wait }
import ../playing {
  choose, copy_the_cutter, invite_a_stranger, open_quietly, standings, throw_and_skip,
  throw_with_spin,
}

with test_tabs

test "the album keeps the best throw, and a reload goes on to the first unmatched profile" {
  tab = open_quietly()
  expect tab.texts(css(".tally")) == ["0 of 36 stars"]
  throw_with_spin(tab, -35)
  (profile, best) = (tab.attribute(css(".profile"), "d"), tab.attribute(css(".cutout"), "d"))
  throw_with_spin(tab, 20)
  tab.reload()
  expect tab.texts(css(".caption")) == ["The Last Drop"]
  expect tab.texts(css(".tally")) == ["2 of 36 stars"]
  tab.click("Album")
  expect standings(tab) == ["89%"] + List<Text>.filled(11, "Not tried")
  expect tab.attribute(css(".gallery .stars"), "aria-label") == "2 stars"
  expect tab.count(css(".gallery .won")) == 2
  expect tab.attribute(css(".gallery li:first-child .black"), "d") == profile
  expect tab.attribute(css(".gallery .red"), "d") == best
}

test "a star opens the way to the next profile, which starts afresh" {
  tab = open_quietly()
  throw_with_spin(tab, -32)
  expect not tab.is_visible("Next profile")
  throw_with_spin(tab, -36)
  tab.click("Next profile")
  expect tab.is_visible("Throw the teapot")
  expect tab.value("Spin") == "20" and tab.count(css(".cutout")) == 0
}

test "leaving in the middle of a throw scores it against the profile that it was meant for" {
  tab = open_quietly()
  tab.type("Spin", "-36")
  tab.click("Throw")
  wait(each(200ms, 1300ms, 3s))
  choose(tab, "The Llama")
  always(() => tab.count(css(".flash, .scissors, .cutout")) == 0, () => wait(5s))
  expect standings(tab) == ["100%"] + List<Text>.filled(11, "Not tried")
}

test "two tabs that throw at once both get into the album" {
  set_time_limit(120s)
  (first, second) = (open_quietly(), open_quietly())
  choose(second, "The Last Drop")
  first.type("Spin", "-36")
  second.type("Spin", "53")
  first.click("Throw")
  second.click("Throw")
  wait(5s)
  expect first.texts(css(".tally")) == ["6 of 36 stars"]
  expect second.texts(css(".tally")) == ["6 of 36 stars"]
}

test "an album that can't be read is started again" {
  tab = open_quietly()
  tab.store(:local, "album", `{"bests": {"The High Kick": {"throw": {}, "score": 900}}}`)
  tab.reload()
  expect tab.texts(css(".tally")) == ["0 of 36 stars"]
  throw_with_spin(tab, -36)
  expect tab.texts(css(".tally")) == ["3 of 36 stars"]
}

test "a stranger can be matched, stays out of the album, and is followed by another" {
  tab = open_quietly()
  invite_a_stranger(tab)
  first = tab.texts(css(".caption"))
  copy_the_cutter(tab)
  throw_and_skip(tab)
  expect tab.texts(css(".score")) == ["100% overlap"]
  expect tab.stored_file("attempts/100/{first[0]}") is none
  tab.click("Next profile")
  expect tab.has_text(css(".caption"), "Stranger No.") and tab.texts(css(".caption")) != first
}

test "the album saves the throw that was made, wherever the dials are by then, and no miss" {
  tab = open_quietly()
  tab.type("Height", "260")
  throw_with_spin(tab, -35)
  expect standings(tab) == List<Text>.filled(12, "Not tried")
  tab.type("Height", "110")
  tab.click("Throw")
  tab.type("Spin", "80")
  if each(true, false) { tab.click("Skip ahead") } else { wait(5s) }
  throw = `{"height":110,"reach":560,"swing":0,"tilt":0,"spin":-35}`
  expect tab.stored_file("attempts/89/The High Kick")?.text()
    == `{"title":"The High Kick","best":{"throw":` + throw + `,"score":89}}`
}

test "a tie doesn't replace the throw that's saved" {
  tab = open_quietly()
  earlier = `{"title":"The High Kick","best":{"throw":{"spin":-37},"score":89}}`
  tab.store_file("attempts/89/The High Kick", earlier.bytes)
  throw_with_spin(tab, -35)
  expect tab.stored_file("attempts/89/The High Kick")?.text().contains(`"spin":-37`) == true
}

test "a record that can't be read costs the album only that throw" {
  tab = open_quietly()
  for spin in [-35, -36] { throw_with_spin(tab, spin) }
  tab.store_file("attempts/100/The High Kick", "torn".bytes)
  tab.reload()
  expect tab.texts(css(".tally")) == ["2 of 36 stars"]
}

test "an album from an earlier release is carried on with, and left as it was" {
  tab = open_quietly()
  album = `{"bests": {"The High Kick": {"throw": {"spin": -35}, "score": 89}}}`
  tab.store(:local, "album", album)
  tab.reload()
  expect tab.texts(css(".caption")) == ["The Last Drop"]
  throw_with_spin(tab, 53)
  tab.reload()
  expect tab.texts(css(".tally")) == ["5 of 36 stars"] and tab.stored(:local, "album") == album
}

test "one bad entry doesn't hide the rest of an earlier release's album" {
  tab = open_quietly()
  album = `{"bests": {"The High Kick": {"throw": {"spin": -35}, "score": 89}, `
    + `"The Last Drop": {"throw": {"spin": 500}, "score": 50}}}`
  tab.store(:local, "album", album)
  tab.reload()
  expect tab.texts(css(".tally")) == ["2 of 36 stars"]
  expect standings(tab) == ["89%"] + List<Text>.filled(11, "Not tried")
  choose(tab, "The High Kick")
  expect tab.value("Spin") == "-35"
  throw_with_spin(tab, -36)
  expect tab.stored(:local, "album") == album and tab.stored_keys(:local) == ["album", "sound"]
}

const bad_entries: List<Text> = [
  `{"throw": {"height": 59}, "score": 90}`,
  `{"throw": {"tilt": 1.5}, "score": 90}`,
  `{"throw": {"spin": 1e999}, "score": 90}`,
  `{"throw": {}, "score": 101}`,
  `{"throw": {}, "score": "90"}`,
  `{"throw": {}, "score": 90, "score": []}`,
  `{"throw": null, "score": 90}`,
  `{"throw": {}}`,
  `[[90]]`,
  `"\ud800"`,
  `null`,
]

test "however an old album's entries are damaged, and wherever, just those are left out" {
  set_time_limit(120s)
  tab = open_quietly()
  tab.click("Album")
  for turn, bad_entry in bad_entries {
    scores = List.filled_by(book.size, place => if (place + turn) % 5 == 0 {
      none
    } else {
      some(70 + place)
    })

    var entries = List<Text>()
    for place, score in scores {
      entry = score.map(percent => json.fill(`{"throw": {}, "score": ?}`, percent)) else bad_entry
      entries.push("\"{book[place].title}\": {entry}")
    }

    tab.store(:local, "album", `{"bests": {` + entries.join(", ") + "}}")
    expect standings(tab)
      == scores.map(score => score.map(percent => "{percent}%") else "Not tried")
  }
}

test "a tab that slept through another's saves doesn't write over them" {
  tab = open_quietly()
  best = `{"throw": {}, "score": 100}`
  album = `{"bests": {"` + each("The High Kick", "The Llama") + `": ` + best + "}}"
  tab.store(:local, "album", album, is_heard: false)
  throw_with_spin(tab, 20)
  tab.reload()
  expect tab.texts(css(".tally")) == ["3 of 36 stars"]
}

test "with no room to save, a throw is still scored, and the album keeps what it had" {
  tab = open_quietly()
  throw_with_spin(tab, -35)
  tab.set_storage_full(true)
  throw_with_spin(tab, -36)
  expect tab.texts(css(".score")) == ["100% overlap"]
  tab.reload()
  expect tab.texts(css(".tally")) == ["2 of 36 stars"]
}

test "a throw that there was no room for is saved with the next one" {
  tab = open_quietly()
  tab.set_storage_full(true)
  throw_with_spin(tab, -36)
  expect tab.has_text(role(:alert), "couldn't be saved")
  tab.set_storage_full(false)
  throw_with_spin(tab, each(-36, 20))
  tab.reload()
  expect tab.texts(css(".tally")) == ["3 of 36 stars"]
}

test "the next profile is the next one in the book without a star, with its hints unspent" {
  set_time_limit(120s)
  tab = open_quietly()
  for title in ["The Bugler", "The Llama"] {
    choose(tab, title)
    copy_the_cutter(tab)
    throw_and_skip(tab)
  }

  tab.click("Next profile")
  expect tab.texts(css(".caption")) == ["The Stingray"]
  expect tab.is_visible("Show me the pose") and tab.count(css(".cutters-pose")) == 0
}
