// The player's best throw for each commission.
import json { Json }
import ./commissions { book }
import ./grades { stars }
import ./silhouettes { Percent }
import ./throws { Throw }

pub data Best { throw: Throw, score: Percent }
pub Best is Json

// Only damage can put a miss in an album, and there it counts as no entry.
fn Best.is_real(self) -> Bool { @throw.passage() == :through }

// A throw as it's saved, by itself. The album is put together from these.
pub data Attempt { title: Text, best: Best }
pub Attempt is Json

pub fn Attempt.key(self) -> Text { "{@best.score}/{@title}" }

// What to save under this throw's key, given what's there. A tie keeps the earlier throw.
pub fn Attempt.to_save(self, earlier: Attempt?) -> Attempt {
  // Whatever was there, the record ends up with a real throw of this score for this profile.
  claim result.title == @title and result.best.score == @best.score
  claim if @best.is_real() { result.best.is_real() }
  claim result == self or earlier == result
  claim if earlier is some(tie) and tie.title == @title and tie.best.score == @best.score {
    if tie.best.is_real() { result == tie }
  }

  if earlier is some(saved) and saved.key() == @key() and saved.best.is_real() {
    saved
  } else {
    self
  }
}

// However saves overlap, one can only replace an equal score for the same profile.
pub proof fn no_save_replaces_another_score(first: Attempt, second: Attempt) {
  claim (first.key() == second.key())
    == (first.title == second.title and first.best.score == second.best.score)
}

// The keys are the commissions' titles.
pub type Album { bests: Map<Text, Best> = Map() }
  // No score that has been earned is ever lost or lowered.
  claim every method {
    every title, best in old @bests {
      if best.is_real() { @best(title) is some(kept) and kept.score >= best.score }
    }
  }

pub Album is Json { is_saved = true }

pub fn Album.new() -> Album {
  claim every title: Text { result.best(title) is none }

  Album {}
}

// Every score and star is read through this.
pub fn Album.best(self, title: Str) -> Best? {
  // It never gives a miss, and any other entry has the score that was saved.
  claim if result is some(best) {
    best.throw.passage() == :through and @bests.get(title) == best
  }

  claim if @bests.get(title) is some(saved) and saved.throw.passage() == :through {
    result == saved
  }

  entry = try @bests.get(title)
  if entry.is_real() { entry } else { none }
}

pub fn Album.keep(edit self, title: Str, latest: Best) {
  claim if latest.is_real() {
    @best(title)
      == if old @best(title) is some(best) and best.score >= latest.score { best } else { latest }
  } else {
    identical(self, old self)
  }

  // Every other profile stays as it was, even one that hasn't been tried.
  claim every other: Text { other == title or @best(other) == (old self).best(other) }

  if not latest.is_real() { return }
  if @best(title) is some(best) and best.score >= latest.score { return }
  @bests[title] = latest
}

pub fn Album.including(self, attempts: [Attempt]) -> Album {
  // In whatever order they come, no real throw's score is lost and none is made up.
  claim every attempt in attempts {
    if attempt.best.is_real() {
      result.best(attempt.title) is some(kept) and kept.score >= attempt.best.score
    }
  }

  claim every title, best in @bests {
    if best.is_real() {
      result.best(title) is some(kept) and kept.score >= best.score
    }
  }

  claim every title, best in result.bests {
    @bests.get(title) == best or attempts.has(Attempt { title, best })
  }

  var album = self
  for attempt in attempts { album.keep(attempt.title, attempt.best) }
  album
}

// Reads an album as earlier releases saved it, leaving out any entry that can't be read.
pub fn read_old_album(text: Str) -> Album? {
  if json.try_decode<Album>(text) is some(album) { return album }
  json.try_decode<DamagedAlbum>(text)?.readable_part()
}

data DamagedAlbum { bests: Map<Text, json.RawJson> }
DamagedAlbum is Json

fn read_entry(entry: json.RawJson) -> Best? { json.try_decode<Best>(entry.text()) }

fn DamagedAlbum.readable_part(self) -> Album {
  // Each profile has just what its own entry says, whatever is wrong with the others.
  claim every title: Text {
    said = if @bests.get(title) is some(entry) { read_entry(entry) } else { none }
    result.best(title) == if said?.is_real() == true { said } else { none }
  }

  var album = Album()
  for title, entry in @bests {
    if read_entry(entry) is some(best) { album.keep(title, best) }
  }

  album
}

fn Album.stars_for(self, title: Str) -> Int { stars(@best(title)?.score else 0) }

pub fn Album.total_stars(self) -> Int { book.sum(commission => @stars_for(commission.title)) }

// The first commission without a star, looking from one place in the book and round again.
pub fn Album.next_unmatched(self, from: Size) -> Size? {
  claim match result {
    some(place) => place < book.size and @stars_for(book[place].title) == 0
    none => every commission in book { @stars_for(commission.title) > 0 }
  }

  for step in 0..book.size {
    place = (from % book.size + step) % book.size
    if @stars_for(book[place].title) == 0 { return place }
  }

  none
}

test "the search for an unmatched commission goes round the book" {
  var album = Album()
  for commission in book[1..] {
    album.keep(commission.title, Best { throw: Throw {}, score: 85 })
  }

  album.keep(book[0].title, Best { throw: Throw {}, score: 74 })
  expect album.next_unmatched(5) == 0 and album.total_stars() == 22
  album.keep(book[0].title, Best { throw: Throw {}, score: 75 })
  expect album.next_unmatched(5) is none
}
