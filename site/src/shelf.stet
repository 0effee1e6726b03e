// Where the album is kept between visits. Each score for a profile has a record of its own, and
// none is ever removed, so tabs can't undo each other's saves. Records also outlast a crash.
import storage
import ./rules/albums { Album, Attempt, read_old_album }

live attempts = storage.records<Attempt>("attempts")

// Earlier releases saved the whole album in one slot, which is still read but never written.
live old_album = storage.slot("album", Album(), from_text: read_old_album)

pub live is_loading = @attempts.is_loading
pub live album = @old_album.value.including(@attempts.all.values())

// A tie keeps the earlier throw, but saves it again in case that failed.
pub fn keep(attempt: Attempt) {
  @attempts.set(attempt.key(), @attempts.all.get(attempt.key()) else attempt)
}
