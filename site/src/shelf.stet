// Where the album is kept between visits. Each score for a profile has a record of its own, and
// none is ever removed, so tabs can't undo each other's saves. Records also outlast a crash.
import browser
import storage
import ./rules/albums { Album, Attempt, read_old_album }

live attempts = storage.records<Attempt>("attempts")

// Earlier releases saved the whole album in one slot, which is still read but never written.
live old_album = storage.slot("album", Album(), from_text: read_old_album)

// Throws that were made before storage answered. Until then, nothing says which of them are ties.
var waiting = List<Attempt>()

// The records that storage answered with, before those throws were added.
pub var found = List<Attempt>()

pub live is_loading = @attempts.is_loading

// A refusal ends the loading too, but it doesn't mean that the album is empty.
pub live is_loaded = not @is_loading and not @attempts.is_unavailable
pub live album = @old_album.value.including(@attempts.all.values() + @waiting)

pub fn keep(attempt: Attempt) {
  if @is_loading { @waiting.push(attempt) } else { save(attempt) }
}

// A tie is saved again, in case that failed the first time.
fn save(attempt: Attempt) {
  @attempts.set(attempt.key(), attempt.to_save(@attempts.all.get(attempt.key())))
}

task catch_up {
  run while not @is_loading
  restart on @is_loaded

  @found = @attempts.all.values()
  for attempt in @waiting { save(attempt) }
  @waiting.clear()
}

// The browser asks before the tab is closed, as it does for a record that's on its way to the disk.
task warn_of_waiting_throws {
  run while not @waiting.is_empty()

  window.on_beforeunload(event => event.prevent_default())
  await until @waiting.is_empty()
}
