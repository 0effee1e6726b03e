fn new_sitting(best: Throw? = none) -> Sitting {
  Sitting(Target.record(:teapot, Throw { spin: 45 }) else panic("it crosses the beam"), best: best)
}

fn phases_seen(edit sitting: Sitting, frame_seconds: F64) -> List<Phase> {
  var seen: List<Phase> = [sitting.phase()]
  while sitting.phase() != :finished {
    sitting.advance(frame_seconds)
    if seen.last() != sitting.phase() { seen.push(sitting.phase()) }
  }

  seen
}

test "a throw has one flash and one cutout, at any frame rate" {
  var sitting = new_sitting()
  expect sitting.launch(Throw { spin: 45 })
  seen = phases_seen(edit sitting, each(0.004, 0.017, 0.3, 1000.0))
  expect seen == [:flying, :flashing, :flying_on, :cutting, :laying, :finished]
  sitting.advance(1000)
  sitting.finish()
  expect sitting.flashes == [1]
  expect sitting.cutouts.map(cutout => cutout.score) == [100]
}

test "a throw that misses the beam has neither" {
  var sitting = new_sitting()
  expect sitting.launch(each(Throw { height: 260 }, Throw { reach: 240 }))
  expect phases_seen(edit sitting, 0.017) == [:flying, :finished]
  expect sitting.flashes.is_empty() and sitting.cutouts.is_empty()
}

test "the flash holds the object exactly in the beam, however late the frame was" {
  var sitting = new_sitting()
  expect sitting.launch(Throw {})
  sitting.advance(7)
  sitting.advance(0.2)
  toss = sitting.toss else panic("it was thrown")
  expect toss.phase == :flashing and toss.flown == Throw {}.seconds_to_beam()
}

test "a second throw is refused until the first is over, and skipping loses nothing" {
  var sitting = new_sitting()
  expect sitting.launch(Throw { spin: 45 })
  for _ in 0..each(0..5) { sitting.advance(9) }
  expect not sitting.launch(Throw {})
  sitting.finish()
  expect sitting.flashes == [1] and sitting.cutouts.map(cutout => cutout.score) == [100]
  expect sitting.launch(Throw {})
}

test "the cutouts are the player's own throws, in order, less those that missed" {
  (first, miss, last) = (Throw { spin: -10 }, Throw { height: 260 }, Throw { tilt: 30 })
  var sitting = new_sitting()
  for throw in [first, miss, last] {
    expect sitting.launch(throw)
    sitting.finish()
  }

  expect sitting.flashes == [1, 3]
  expect sitting.cutouts.map(cutout => cutout.throw) == [first, last]
}

test "a best throw's cutout comes first and has no flash, unless it misses the beam" {
  (best, latest) = (Throw { spin: 45 }, Throw { tilt: 30 })
  var sitting = new_sitting(best: best)
  expect sitting.cutouts.map(cutout => cutout.score) == [100] and sitting.flashes.is_empty()
  expect sitting.launch(latest)
  sitting.finish()
  expect sitting.cutouts.map(cutout => cutout.throw) == [best, latest] and sitting.flashes == [1]
  expect new_sitting(best: Throw { height: 260 }).cutouts.is_empty()
}

test "any watched throw moves only forward, never jumps, and is over in eight seconds" (
  throw: Throw,
) {
  set_time_limit(120s)
  var sitting = new_sitting(), at = throws.hand
  expect sitting.launch(throw)
  for _ in 0..800 {
    sitting.advance(0.01)
    next = (sitting.toss else panic("it was thrown")).pose().at.xy()
    expect next.x >= at.x and (next - at).length() < 0.2
    at = next
  }

  expect sitting.phase() == :finished
  expect (at - throw.position(throw.seconds_to_land())).length() < 1e-9
}

test "a throw can be paused until it lands, and a pause at every frame changes nothing" {
  throw = each(Throw { spin: 45 }, Throw { height: 260 }, Throw { reach: 240 })
  var watched = new_sitting(), paused = new_sitting()
  expect not paused.can_pause()
  expect watched.launch(throw) and paused.launch(throw)
  while watched.phase() != :finished {
    moment = (watched.toss else panic("it was thrown")).flown
    paused.pause()
    expect paused.is_paused() == (moment < throw.seconds_to_land())
    if paused.paused_at() is some(shown) {
      paused.advance(1000)
      expect (shown - moment).abs() < 1e-9 and paused.paused_at() == shown
      expect not paused.can_pause() and not paused.launch(throw)
    }

    paused.go_on()
    watched.advance(0.017)
    paused.advance(0.017)
    expect paused.phase() == watched.phase()
  }

  expect paused.flashes == watched.flashes and paused.cutouts == watched.cutouts
}

type Move = wait | pause | back | forward | go_on

fn moment_of(sitting: Sitting) -> F64 { (sitting.toss else panic("it was thrown")).flown }

test "however it's paused and stepped, a throw never jumps, and ends as a skipped one does" (
  throw: Throw,
  moves: List<(Move, u8)>,
) {
  set_time_limit(120s)
  var sitting = new_sitting()
  expect sitting.launch(throw)
  var skipped = copy sitting
  skipped.finish()
  landed = throw.seconds_to_land()
  for (move, count) in moves {
    for _ in 0..count % 32 {
      (before, was_paused) = (moment_of(sitting), sitting.is_paused())
      match move {
        :wait => sitting.advance(0.01)
        :pause => sitting.pause()
        :back => sitting.step(:back)
        :forward => sitting.step(:forward)
        :go_on => sitting.go_on()
      }

      moved = moment_of(sitting) - before
      expect 0.0 <= moment_of(sitting) <= landed
      expect match move {
        :wait if not was_paused => -1e-9 < moved < 0.03
        :back if was_paused => (moved + min(0.05, before)).abs() < 1e-9
        :forward if was_paused => (moved - min(0.05, landed - before)).abs() < 1e-9
        else => moved.abs() < 1e-9
      }
    }
  }

  sitting.go_on()
  _ = phases_seen(edit sitting, 0.1)
  expect sitting.flashes == skipped.flashes and sitting.cutouts == skipped.cutouts
}

test "a step over the beam has the one flash, and a throw that's stepped back flies on as before" {
  var sitting = new_sitting()
  expect sitting.launch(Throw { spin: 45 })
  sitting.pause()
  for _ in 0..9 { sitting.step(:forward) }
  expect sitting.flashes.is_empty()
  sitting.step(:forward)
  expect sitting.flashes == [1] and (moment_of(sitting) - 0.5).abs() < 1e-9
  for _ in 0..8 { sitting.step(:back) }
  sitting.go_on()
  sitting.advance(0.24)
  expect (moment_of(sitting) - 0.2).abs() < 1e-9
  expect phases_seen(edit sitting, 0.017) == [:flying_on, :cutting, :laying, :finished]
  expect sitting.flashes == [1] and sitting.cutouts.map(cutout => cutout.score) == [100]
}
