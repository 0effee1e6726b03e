import ./commissions
import ./objects { Object }
import ./parts { block }

// Its long axis is x, its middle axis y, and its short axis z.
fn book() -> Body { Body([block(:wood, 6, 4, 1)]) }

fn lob(swing: throws.Degrees, tilt: throws.Degrees) -> Throw {
  Throw { height: 260, reach: 320, swing, tilt, spin: 120 }
}

test "a steady spin turns clockwise at the rate that was set" {
  flight = Flight(book(), Throw { spin: 60 })
  expect (flight.pose(0.25).turn.rotate(xyz(0, 1, 0)) - xyz(1, 0, 0)).length() < 1e-9

  // This moment falls between two steps.
  eighth = flight.pose(0.125).turn.rotate(xyz(1, 1, 0))
  expect (eighth - xyz(2.0.sqrt(), 0, 0)).length() < 1e-9
}

test "a book flips when it's spun near its middle axis, and not near the other two" {
  expect Flight(book(), lob(0, 85)).flips_before_beam()
  expect not Flight(book(), lob(85, 0)).flips_before_beam()
  expect not Flight(book(), lob(0, 5)).flips_before_beam()
}

test "tumbling neither gains nor loses energy" (object: Object, throw: Throw) {
  flight = Flight(object.body(), throw)
  tumble = flight.tumble
  first = tumble.momentum.dot(throw.angular_velocity())
  last = tumble.momentum.dot(tumble.angular_velocity(flight.pose(9.0).turn))
  expect (last - first).abs() <= first * 0.002
}

test "with no spin, a body lands as it was held" {
  expect Flight(Object.hammer.body(), Throw { spin: 0 }).pose(9.0).turn == Rotation.identity()
}

// A slow model of a tumble, which follows Euler's equations in the body's own frame.
fn turn_by_euler(body: Body, throw: Throw) -> Rotation {
  inverse = body.inertia.inverse() else panic("a body has some thickness")
  step_count = 20000
  seconds = throw.seconds_to_beam() / F64(step_count)
  var turn = Rotation.identity(), velocity = throw.angular_velocity()
  for _ in 0..step_count {
    turn = turn.times(Rotation.from_rotation_vector(velocity * seconds))
    velocity += inverse.apply(body.inertia.apply(velocity).cross(velocity)) * seconds
  }

  turn
}

test "each of the cutter's throws reaches the beam as Euler's equations say" {
  commission = commissions.book[each(0..commissions.book.size)]
  body = commission.object.body()
  actual = Flight(body, commission.throw).pose_at_beam().turn
  expected = turn_by_euler(body, commission.throw)

  // This is less than a cell of the sheet, at the body's farthest corner.
  for way in [xyz(1, 0, 0), xyz(0, 1, 0)] {
    expect (actual.rotate(way) - expected.rotate(way)).length() < 0.005
  }
}
