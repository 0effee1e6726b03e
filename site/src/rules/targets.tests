test "a recorded throw matches its own profile, so that's never blank" (
  object: Object,
  throw: Throw,
) {
  set_time_limit(120s)
  target = Target.record(object, throw) else return
  expect target.score(throw) == 100
}

test "half a turn one way is as good as half a turn the other" {
  // This arc reaches the beam in almost exactly half a second.
  half_turn = Throw { height: 123, reach: 561, spin: 60 }
  target = Target.record(:teapot, half_turn) else panic("it crosses the beam")
  expect target.score(Throw { ..half_turn, spin: -60 }) == 99
  expect (target.score(Throw { ..half_turn, spin: 30 }) else 100) < 70
}

test "a throw that misses the beam makes no profile and no cutout" {
  expect Target.record(:chair, Throw { height: 260 }) is none
  target = Target.record(:chair, Throw {}) else panic("it crosses the beam")
  expect target.cutout(Throw { height: 260 }) is none
}
