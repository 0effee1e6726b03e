import ./objects { Object }
import ./throws { Throw }

fn new_toss(throw: Throw) -> Toss { Toss(Flight(Object.boot.body(), throw)) }

// How many milliseconds each phase takes from here on, with a frame for each.
fn phase_lengths(edit toss: Toss) -> List<Int> {
  var lengths = List<Int>()
  while toss.phase != :finished {
    var frames = 1
    while not toss.advance(0.001) { frames += 1 }
    lengths.push(frames)
    toss.end_phase()
  }

  lengths
}

// A phase ends on the first frame that reaches its length, which rounding can put off by one.
fn are_about(lengths: [Int], expected: [Int]) -> Bool {
  lengths.size == expected.size
    and List.filled_by(lengths.size, i => lengths[i] - expected[i]).all(late => late is 0 | 1)
}

// The opening throw reaches the beam after 0.4736 s, and is shown 2.4 times slower.
test "each phase of a throw takes its own time" {
  var toss = new_toss(Throw {})
  expect are_about(phase_lengths(edit toss), [1137, 550, 450, 1400, 600])
}

// It lands after 1.5294 s.
test "a miss flies to the cushions in slow motion, and rests there for 0.4 s" {
  var toss = new_toss(Throw { height: 260 })
  expect are_about(phase_lengths(edit toss), [4071])
}

test "an object that's stepped back to the hand after its flash flies to the beam as slowly again" {
  var toss = new_toss(Throw {})
  toss.end_phase()
  toss.pause_at(0.0)
  toss.go_on()
  expect are_about(phase_lengths(edit toss), [1137 + 450, 1400, 600])
}
