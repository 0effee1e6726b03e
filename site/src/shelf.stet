// The album: what state it's in, what the player is shown of it, and how it's kept between visits.
import browser
import storage
import ./game
import ./rules/albums { Album, Attempt, read_old_album }

// Storage that never answers mustn't leave the page blank.
const patience = 2s

// Only a loaded album is known to be whole. So when it's late or refused, the page has a notice in
// place of its total of stars, and calls no profile untried.
pub type State =
  | awaited  // Storage has only just been asked, and the page hasn't opened.
  | late     // It still hasn't answered. The page is open, and new throws wait here to be saved.
  | refused  // It wouldn't be read. Each new throw still tries to save itself.
  | loaded

pub live state: State = if @attempts.is_loading {
  if @is_out_of_patience { :late } else { :awaited }
} else {
  if @attempts.is_unavailable { :refused } else { :loaded }
}

// Every throw that this tab knows of, even one that's still in the air. A profile opens from this.
pub live album = @old_album.value.including(@attempts.all.values() + @waiting)

// What the player is shown. A throw is kept as it leaves the hand, but the album mustn't give its
// score away before the cutter does. Old throws that load meanwhile show at once.
pub live shown = if game.is_throwing { @album_at_launch.including(@first_loaded) } else { @album }

// Each score for a profile has a record of its own, and none is ever removed, so tabs can't undo
// each other's saves. Records also outlast a crash.
live attempts = storage.records<Attempt>("attempts")

// Earlier releases saved the whole album in one slot, which is still read but never written.
live old_album = storage.slot("album", Album(), from_text: read_old_album)

var is_out_of_patience = false
var album_at_launch = Album()

// Throws that were made before storage answered. Until then, nothing says which of them are ties.
var waiting = List<Attempt>()

// The records that storage answered with, before those throws were added.
var first_loaded = List<Attempt>()

// Holds what's shown as it is now, until the throw that's leaving the hand is over.
pub fn hold_shown() { @album_at_launch = @album }

pub fn keep(attempt: Attempt) {
  if @state is :awaited | :late { @waiting.push(attempt) } else { save(attempt) }
}

// A tie is saved again, in case that failed the first time.
fn save(attempt: Attempt) {
  @attempts.set(attempt.key(), attempt.to_save(@attempts.all.get(attempt.key())))
}

task lose_patience {
  run while @state == :awaited

  await sleep(patience)
  @is_out_of_patience = true
}

task catch_up {
  run while @state is :refused | :loaded
  restart on @state

  @first_loaded = @attempts.all.values()
  for attempt in @waiting { save(attempt) }
  @waiting.clear()
}

// The browser asks before the tab is closed, as it does for a record that's on its way to the disk.
task warn_of_waiting_throws {
  run while not @waiting.is_empty()

  window.on_beforeunload(event => event.prevent_default())
  await until @waiting.is_empty()
}
