import test_tabs { BrowserTab, css, wait }
import ./playing { choose, open_quietly, throw_with_spin }

with test_tabs

// A browser has no lock on its storage. The other tab read the album before this one saved, and
// writes it back just afterward.
test "two tabs that save in the same instant both keep their stars" {
  tab = open_quietly()
  throw_with_spin(tab, -36)
  tab.store(:local, "album", `{"bests": {"The Last Drop": {"throw": {"spin": 53}, "score": 100}}}`)
  tab.reload()
  expect tab.texts(css(".tally")) == ["6 of 36 stars"]
}

// A browser that's killed loses up to a minute of the texts that it stored, but none of its files.
fn crash(tab: BrowserTab) {
  for key in tab.stored_keys(:local) {
    if key != "sound" { tab.store(:local, key, none, is_heard: false) }
  }

  tab.reload()
}

test "stars outlast a browser that's killed soon after they're earned" {
  tab = open_quietly()
  throw_with_spin(tab, -36)
  wait(1s)
  crash(tab)
  expect tab.texts(css(".tally")) == ["3 of 36 stars"]
}
