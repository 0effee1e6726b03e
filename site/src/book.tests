// The way through the book, by Next profile, and on to the strangers.
import test_tabs { css, wait }
import ./playing {
  choose, copy_the_cutter, dial_values, finished_album, invite_a_stranger, open_quietly, set_dials,
  store_attempt, throw_and_skip, throw_with_spin, usual_dials,
}
import ./rules/commissions { book }
import ./rules/throws { Throw }

with test_tabs

test "the README's first profile goes as it says" {
  tab = open_quietly()
  throw_and_skip(tab)
  expect tab.texts(css(".caption, .score")) == ["The High Kick", "34% overlap"]
  tab.click("Study the tumble")
  tab.type("Trial spin", "-36")
  expect tab.texts(css(".winder .reading")) == ["36 rpm back"]
  tab.click("Use this spin")
  wait(1s)
  throw_and_skip(tab)
  expect tab.texts(css(".tally, .score")) == ["3 of 36 stars", "100% overlap"]
  tab.click("Next profile")
  expect tab.texts(css(".caption")) == ["The Last Drop"]
}

test "a star opens the way to the next profile, which starts afresh" {
  tab = open_quietly()
  throw_with_spin(tab, -32)
  expect not tab.is_visible("Next profile")
  throw_with_spin(tab, -36)
  tab.click("Next profile")
  expect tab.is_visible("Throw the teapot")
  expect tab.value("Spin") == "20" and tab.count(css(".cutout")) == 0
}

test "the next profile is the next one in the book without a star, with its hints unspent" {
  set_time_limit(120s)
  tab = open_quietly()
  for title in ["The Bugler", "The Llama"] {
    choose(tab, title)
    copy_the_cutter(tab)
    throw_and_skip(tab)
  }

  tab.click("Next profile")
  expect tab.texts(css(".caption")) == ["The Stingray"]
  expect tab.is_visible("Show me the pose") and tab.count(css(".cutters-pose")) == 0
}

test "Next profile moves on from the last profile, whose star the album doesn't know of" {
  tab = open_quietly()
  for place, commission in book {
    store_attempt(tab, commission.title, commission.throw, if place == 3 { 74 } else { 100 })
  }

  tab.reload()
  expect tab.texts(css(".caption")) == [book[3].title]
  tab.click("Next profile")
  expect tab.has_text(css(".caption"), "Stranger No.") and dial_values(tab) == usual_dials
}

test "a double click on Next profile doesn't skip one that opens with a star" {
  tab = open_quietly()
  store_attempt(tab, "The Last Drop", Throw { spin: 53 }, 74)
  throw_with_spin(tab, -36)
  tab.double_click("Next profile")
  expect tab.texts(css(".caption")) == ["The Last Drop"] and tab.is_visible("Next profile")
}

test "the whole book can be played through, and hints cost nothing" {
  set_time_limit(120s)
  tab = open_quietly()
  for commission in book {
    expect tab.texts(css(".caption")) == [commission.title]
    copy_the_cutter(tab)
    throw_and_skip(tab)
    expect tab.texts(css(".verdict p")) == ["100% overlap", "I couldn’t tell them apart!"]
    tab.click("Next profile")
  }

  expect tab.texts(css(".tally")) == ["36 of 36 stars"]
  expect tab.has_text(css(".caption"), "Stranger No.")
  tab.click("Album")
  expect tab.is_visible("Every profile in the book has its likeness. The cutter bows.")
}

test "a stranger can be matched, stays out of the album, and is followed by another" {
  tab = open_quietly()
  invite_a_stranger(tab)
  first = tab.texts(css(".caption"))
  copy_the_cutter(tab)
  throw_and_skip(tab)
  expect tab.texts(css(".score")) == ["100% overlap"]
  expect tab.stored_file("attempts/100/{first[0]}") is none
  tab.click("Next profile")
  expect tab.has_text(css(".caption"), "Stranger No.") and tab.texts(css(".caption")) != first
}

test "Next profile goes round the book, from the last profile to the first" {
  tab = open_quietly()
  choose(tab, "The Garden Gnome")
  set_dials(tab, Throw { height: 240, reach: 325, swing: -60, tilt: -45, spin: 50 })
  throw_and_skip(tab)
  expect tab.texts(css(".score")) == ["100% overlap"]
  tab.click("Next profile")
  expect tab.texts(css(".caption")) == ["The High Kick"] and dial_values(tab) == usual_dials
  expect tab.count(css(".cutout, .cuttings li")) == 0
}

test "a finished album opens on the first profile, and a stranger comes next" {
  tab = open_quietly()
  if each(false, true) {
    tab.store(:local, "album", finished_album)
  } else {
    for commission in book { store_attempt(tab, commission.title, commission.throw, 100) }
  }

  tab.reload()
  expect tab.texts(css(".caption, .tally")) == ["36 of 36 stars", "The High Kick"]
  expect tab.value("Spin") == "-36" and tab.texts(css(".score")) == ["100% overlap"]
  tab.click("Next profile")
  expect tab.has_text(css(".caption"), "Stranger No.")
}
