import test_tabs { BrowserTab, css, wait }
import ./playing { choose, open_quietly, throw_with_spin }

with test_tabs

// A browser has no lock on its storage. The other tab read the album before this one saved, and
// writes it back just afterward.
test "two tabs that save in the same instant both keep their stars" {
  tab = open_quietly()
  throw_with_spin(tab, -36)
  tab.store(:local, "album", `{"bests": {"The Last Drop": {"throw": {"spin": 53}, "score": 100}}}`)
  tab.reload()
  expect tab.texts(css(".tally")) == ["6 of 36 stars"]
}

// A browser that's killed loses up to a minute of the texts that it stored, but none of its files.
fn crash(tab: BrowserTab) {
  for key in tab.stored_keys(:local) {
    if key != "sound" { tab.store(:local, key, none, is_heard: false) }
  }

  tab.reload()
}

test "stars outlast a browser that's killed soon after they're earned" {
  tab = open_quietly()
  throw_with_spin(tab, -36)
  wait(1s)
  crash(tab)
  expect tab.texts(css(".tally")) == ["3 of 36 stars"]
}

type Which = Int where 0 <= it <= 1

// How far the spin is from the cutter's. These earn from three stars down to none.
type Slip = Int where 0 <= it <= 5

type Mishap = nothing | reload | crash | overwritten
data Turn { tab: Which, profile: Which, slip: Slip, mishap: Mishap }
type Evening = List<Turn> where it.size <= 8

fn take_turn(tab: BrowserTab, spin: Int, mishap: Mishap) {
  texts = Map.of(tab.stored_keys(:local), key => (key, tab.stored(:local, key)))
  throw_with_spin(tab, spin)
  match mishap {
    :nothing => return
    :reload => tab.reload()
    :crash => crash(tab)
    // Another tab writes back what it read before this throw.
    :overwritten => {
      for key in tab.stored_keys(:local) { tab.store(:local, key, texts.get(key) else none) }
    }
  }
}

test "whatever befalls two tabs, the album has the best of all their throws" (evening: Evening) {
  set_time_limit(120s)
  tabs = [open_quietly(), open_quietly()]
  var scores = List.filled(book.size, List<Int>())
  for turn in evening {
    profile = book[turn.profile]
    throw = Throw { spin: profile.throw.spin + turn.slip }
    choose(tabs[turn.tab], profile.title)
    take_turn(tabs[turn.tab], throw.spin, turn.mishap)
    scores[turn.profile].push(profile.target().score(throw) else panic("it crosses the beam"))
  }

  standings = scores.map(earned => earned.max().map(best => "{best}%") else "Not tried")
  for tab in tabs {
    tab.click("Album")
    expect tab.texts(css(".standing")) == standings
  }
}
