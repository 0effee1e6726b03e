// A finished album, as a player's browser holds it. Renaming a commission would orphan its entry,
// and changing its throw or its object would leave a score that the saved throw no longer earns.
const finished_album: Str = embed "finished-album.json"

test "an album that's already saved still has every profile, and its throws earn their scores" {
  album = json.decode<Album>(finished_album)
  commission = book[each(0..12)]
  best = album.best(commission.title) else panic("the album has every title")
  expect commission.target().score(best.throw) == best.score
}

test "no two commissions share a title, and so a place in the album" {
  expect Set.of(book.map(commission => commission.title)).size == book.size
}

test "a throw is filed under its own title alone, and a tie keeps the earlier throw" {
  var album = Album()
  first = Best { throw: Throw { spin: 1 }, score: 60 }
  album.keep(book[3].title, first)
  album.keep(book[3].title, Best { throw: Throw { spin: 2 }, score: 60 })
  expect album.bests.keys() == [book[3].title] and album.best(book[3].title) == first
}
