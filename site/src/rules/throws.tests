test "an arc starts in the hand and ends on the cushions" (throw: Throw) {
  expect (throw.position(0.0) - hand).length() < 1e-9
  expect throw.position(throw.seconds_to_land()).y.is_near(cushion_level, 1e-9)
}

test "a throw that goes through the beam gets there before it lands" (throw: Throw) {
  expect throw.position(throw.seconds_to_beam()).x.abs() < 1e-9
  expect throw.passage() != :through or throw.seconds_to_beam() < throw.seconds_to_land()
}

test "the opening throw peaks in the middle of the beam" {
  throw = Throw {}
  expect throw.peak().length() < 1e-9

  // A fall of 1.1 m takes the square root of 2.2 / 9.81 seconds.
  expect throw.seconds_to_beam().to_fixed(3) == "0.474"
  expect throw.turns_to_beam().to_fixed(3) == "0.158"
}

expect Throw {}.passage() == :through
expect Throw { height: 209 }.passage() == :through
expect Throw { height: 216, reach: 480 }.passage() == :through
expect Throw { height: 211 }.passage() == :over
expect Throw { reach: 280 }.passage() == :under

// Every claim about a flash takes `passage` on trust, so this works it out again in whole numbers.
test "each of the legal arcs passes the beam where its parabola does" {
  for height in 60..=260 {
    for reach in 240..=600 {
      // The beam is 280 cm away, and from 10 to 210 cm above the hand. The rise is times reach².
      (rise, square) = (4 * height * 280 * (reach - 280), reach * reach)
      passage = Throw { height, reach }.passage()
      expect (passage == :over) == (rise > 210 * square)
      expect (passage == :under) == (rise < 10 * square)
    }
  }
}

test "the axis points at the player until it's swung or tilted" {
  expect (Throw {}.axis() - xyz(0, 0, 1)).length() < 1e-9
  expect (Throw { swing: 90 }.axis() - xyz(1, 0, 0)).length() < 1e-9
  expect (Throw { tilt: 90 }.axis() - xyz(0, 1, 0)).length() < 1e-9
}

test "an illegal throw can't be read in" {
  expect json.try_decode<Throw>(`{"spin": 120}`) == Throw { spin: 120 }
  expect json.try_decode<Throw>(`{"spin": 121}`) is none
}
