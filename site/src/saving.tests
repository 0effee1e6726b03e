// What's written to the album, and that nothing which befalls a tab then loses it.
import random
import test_tabs { BrowserTab, css, role, wait }
import ./playing {
  choose, invite_a_stranger, open_quietly, set_dials, standings, store_attempt, throw_with_spin,
}
import ./rules/commissions { book }
import ./rules/dials { Dial }
import ./rules/grades { stars }
import ./rules/silhouettes { Percent }
import ./rules/throws { Throw }

with test_tabs

test "the album saves the throw that was made, wherever the dials are by then, and no miss" {
  tab = open_quietly()
  tab.type("Height", "260")
  throw_with_spin(tab, -35)
  expect standings(tab) == List<Text>.filled(12, "Not tried")
  tab.type("Height", "110")
  tab.click("Throw")
  tab.type("Spin", "80")
  if each(true, false) { tab.click("Skip ahead") } else { wait(5s) }
  throw = `{"height":110,"reach":560,"swing":0,"tilt":0,"spin":-35}`
  expect tab.stored_file("attempts/89/The High Kick")?.text()
    == `{"title":"The High Kick","best":{"throw":` + throw + `,"score":89}}`
}

test "a tie doesn't replace the throw that's saved" {
  tab = open_quietly()
  earlier = `{"title":"The High Kick","best":{"throw":{"spin":-37},"score":89}}`
  tab.store_file("attempts/89/The High Kick", earlier.bytes)
  throw_with_spin(tab, -35)
  expect tab.stored_file("attempts/89/The High Kick")?.text().contains(`"spin":-37`) == true
}

test "leaving in the middle of a throw scores it against the profile that it was meant for" {
  tab = open_quietly()
  tab.type("Spin", "-36")
  tab.click("Throw")
  wait(each(200ms, 1300ms, 3s))
  choose(tab, "The Llama")
  always(() => tab.count(css(".flash, .scissors, .cutout")) == 0, () => wait(5s))
  expect standings(tab) == ["100%"] + List<Text>.filled(11, "Not tried")
}

test "a throw counts even if the tab is closed while the scissors are at work" {
  tab = open_quietly()
  tab.set_frame_rate(10)
  tab.type("Spin", "-36")
  tab.click("Throw")
  wait(3s)
  expect tab.is_visible("Snip, snip, snip…")
  tab.close()
  expect open_quietly().texts(css(".tally")) == ["3 of 36 stars"]
}

test "a throw's stars don't show until it has been scored, and the earlier ones stay" {
  tab = open_quietly()
  tab.set_frame_rate(10)
  throw_with_spin(tab, -35)
  tab.type("Spin", "-36")
  tab.click("Throw")
  always(() => tab.texts(css(".tally")) == ["2 of 36 stars"], () => wait(4s))
  wait(2s)
  expect tab.texts(css(".tally")) == ["3 of 36 stars"]
}

test "another tab's stars don't show until the throw here is over, even if that's a miss" {
  tab = open_quietly()
  tab.type("Height", each("110", "260"))
  tab.click("Throw")
  store_attempt(tab, "The Last Drop", Throw { spin: 53 }, 100)
  wait(200ms)
  expect tab.texts(css(".tally")) == ["0 of 36 stars"]
  tab.click("Skip ahead")
  expect tab.texts(css(".tally")) == ["3 of 36 stars"]
  tab.click("Throw")
  expect tab.texts(css(".tally")) == ["3 of 36 stars"]
}

test "with no room to save, a throw is still scored, and the album keeps what it had" {
  tab = open_quietly()
  throw_with_spin(tab, -35)
  tab.set_storage_full(true)
  throw_with_spin(tab, -36)
  expect tab.texts(css(".score")) == ["100% overlap"]
  tab.reload()
  expect tab.texts(css(".tally")) == ["2 of 36 stars"]
}

test "a throw that there was no room for is saved with the next one" {
  tab = open_quietly()
  tab.set_storage_full(true)
  throw_with_spin(tab, -36)
  expect tab.has_text(role(:alert), "couldn't be saved")
  tab.set_storage_full(false)
  throw_with_spin(tab, each(-36, 20))
  tab.reload()
  expect tab.texts(css(".tally")) == ["3 of 36 stars"]
}

test "two tabs that throw at once both get into the album" {
  set_time_limit(120s)
  (first, second) = (open_quietly(), open_quietly())
  choose(second, "The Last Drop")
  first.type("Spin", "-36")
  second.type("Spin", "53")
  first.click("Throw")
  second.click("Throw")
  wait(5s)
  expect first.texts(css(".tally")) == ["6 of 36 stars"]
  expect second.texts(css(".tally")) == ["6 of 36 stars"]
}

test "a tab that slept through another's saves doesn't write over them" {
  tab = open_quietly()
  best = `{"throw": {}, "score": 100}`
  album = `{"bests": {"` + each("The High Kick", "The Llama") + `": ` + best + "}}"
  tab.store(:local, "album", album, is_heard: false)
  throw_with_spin(tab, 20)
  tab.reload()
  expect tab.texts(css(".tally")) == ["3 of 36 stars"]
}

// A browser has no lock on its storage. The other tab read the album before this one saved, and
// writes it back just afterward.
test "two tabs that save in the same instant both keep their stars" {
  tab = open_quietly()
  throw_with_spin(tab, -36)
  tab.store(:local, "album", `{"bests": {"The Last Drop": {"throw": {"spin": 53}, "score": 100}}}`)
  tab.reload()
  expect tab.texts(css(".tally")) == ["6 of 36 stars"]
}

// A browser that's killed loses up to a minute of the texts that it stored, but none of its files.
fn crash(tab: BrowserTab) {
  for key in tab.stored_keys(:local) {
    if key != "sound" { tab.store(:local, key, none, is_heard: false) }
  }

  tab.reload()
}

test "stars outlast a browser that's killed soon after they're earned" {
  tab = open_quietly()
  throw_with_spin(tab, -36)
  wait(1s)
  crash(tab)
  expect tab.texts(css(".tally")) == ["3 of 36 stars"]
}

type Mishap = nothing | reload | crash | overwritten

// The mishap may come in any phase of the throw, or after its end.
fn take_turn(tab: BrowserTab, watched: Duration, mishap: Mishap) {
  texts = Map.of(tab.stored_keys(:local), key => (key, tab.stored(:local, key)))
  tab.set_frame_rate(10)
  tab.click("Throw")
  wait(watched)
  match mishap {
    :nothing => {}
    :reload => tab.reload()
    :crash => crash(tab)
    // Another tab writes back what it read before this throw.
    :overwritten => {
      for key in tab.stored_keys(:local) { tab.store(:local, key, texts.get(key) else none) }
    }
  }

  if tab.is_visible("Skip ahead") { tab.click("Skip ahead") }
}

test "whatever befalls two tabs, the album has the best of all their throws" {
  set_time_limit(120s)
  var dice = random.new(each(u32(1), 2, 3))
  tabs = [open_quietly(), open_quietly()]
  var scores = List.filled(book.size, List<Percent>())
  for _ in 0..16 {
    tab = tabs[dice.below(2)]
    place = book.find_where(profile => tab.texts(css(".caption")) == [profile.title])
      else panic("it's a profile from the book")

    // A spin that's this near to the cutter's earns from three stars down to none.
    throw = Throw { ..book[place].throw, spin: book[place].throw.spin + dice.below(6) }
    set_dials(tab, throw)
    take_turn(tab, 500ms * dice.below(12), Mishap.all[dice.below(Mishap.all.size)])
    scores[place].push(book[place].target().score(throw) else panic("it crosses the beam"))
    total = scores.sum(earned => stars(earned.max() else 0))
    expect tabs.all(either => either.texts(css(".tally")) == ["{total} of 36 stars"])
  }

  bests = scores.map(earned => earned.max().map(best => "{best}%") else "Not tried")
  for tab in tabs { expect standings(tab) == bests }
}

test "How to play costs no stars" {
  tab = open_quietly()
  throw_with_spin(tab, -36)
  tab.click("How to play")
  tab.click("Close")
  tab.reload()
  expect tab.texts(css(".tally")) == ["3 of 36 stars"]
}

// A screen shows each button as [Name], or as [Name, on].
fn button_names(tab: BrowserTab) -> List<Text> {
  tab.screen().split('[').list()[1..].map(rest => rest.cut(']').0.replace(", on", ""))
}

// It finds the page's buttons for itself, so one that's added later is tried too.
test "no control but Throw changes what's saved" {
  set_time_limit(120s)
  tab = open_quietly()
  tab.store(:local, "album", `{"bests": {"The Llama": {"throw": {}, "score": 80}}}`)
  for spin in [20, -36] { throw_with_spin(tab, spin) }
  before = saved_album(tab)
  expect before.all(text => text is not none) and button_names(tab).size >= 22
  for dial in Dial.all { tab.type(dial.label, "{dial.reading(Throw {}) + 1}") }

  // Next profile goes last, since it takes away the cutouts and their study.
  for name in button_names(tab).reversed().sorted_by(other => other == "Next profile") {
    if name == "Throw" { continue }
    tab.click(name)
    if tab.is_visible("Close") { tab.click("Close") }
    expect saved_album(tab) == before
  }

  for key in ["h", "a", "escape", "?", "escape"] { tab.press(key) }
  for title in ["The Llama", "The High Kick"] { choose(tab, title) }
  invite_a_stranger(tab)
  tab.reload()
  tab.click("Album")
  expect saved_album(tab) == before
  expect standings(tab).filter(text => text != "Not tried") == ["100%", "80%"]
}

test "studying saves nothing, even at a spin that would earn three stars" {
  tab = open_quietly()
  throw_with_spin(tab, 20)
  before = saved_album(tab)
  expect before.map(text => text is not none) == [true, false, false]
  for closer in ["Close", "Use this spin"] {
    tab.press("s")
    always(
      () => tab.count(css(".flash, .flashing, .shadow")) == 0,
      () => {
        for spin in ["-120", "120", "-36"] { tab.type("Trial spin", spin) }
        tab.click(closer)
        wait(2s)
      },
    )

    expect saved_album(tab) == before and tab.count(css(".cuttings li")) == 1
  }

  tab.reload()
  expect tab.texts(css(".tally")) == ["0 of 36 stars"] and tab.value("Spin") == "20"
}

fn saved_album(tab: BrowserTab) -> List<Text?> {
  [34, 100].map(score => tab.stored_file("attempts/{score}/The High Kick")?.text())
    + [tab.stored(:local, "album")]
}
