// How a body tumbles. Nothing twists it in the air, so its angular momentum stays fixed. Its axis
// doesn't: that follows from the momentum and the present pose, which is why uneven things flip.
import ./bodies { Body }
import ./geometry { Matrix, Pose, Rotation, Vector, xyz }
import ./throws { Throw }

const step_seconds = 0.002

// A whole flight is worked out when it begins, so the screen's frame rate can't change it.
pub type Flight { pub readonly throw: Throw, tumble: Tumble, steps: List<Rotation> }

data Tumble { momentum: Vector, inverse_inertia: Matrix }

pub fn Flight.new(body: Body, throw: Throw) -> Flight {
  claim result.throw == throw

  tumble = Tumble {
    momentum: body.inertia.apply(throw.angular_velocity()),
    inverse_inertia: body.inertia.inverse() else panic("a body has some thickness"),
  }

  var steps = List<Rotation>(), turn = Rotation.identity()
  for _ in 0..=step_at(throw.seconds_to_land()) {
    steps.push(turn)
    turn = tumble.advance(turn, step_seconds)
  }

  Flight { throw, tumble, steps }
}

fn step_at(seconds: F64) -> Int { (seconds / step_seconds).floor().to_int_clamped(low: 0) }

fn Tumble.angular_velocity(self, turn: Rotation) -> Vector {
  turn.rotate(@inverse_inertia.apply(turn.inverse().rotate(@momentum)))
}

// This is the midpoint method: it turns at the rate that it finds halfway through the step.
fn Tumble.advance(self, turn: Rotation, seconds: F64) -> Rotation {
  halfway = Rotation.from_rotation_vector(@angular_velocity(turn) * (seconds / 2.0)).times(turn)
  Rotation.from_rotation_vector(@angular_velocity(halfway) * seconds).times(turn)
}

// Once it has landed, the body stays as it fell.
pub fn Flight.pose(self, seconds: F64) -> Pose {
  time = seconds.clamp(0.0, @throw.seconds_to_land())
  step = step_at(time)
  at = @throw.position(time)
  Pose {
    turn: @tumble.advance(@steps[step], time - F64(step) * step_seconds),
    at: xyz(at.x, at.y, 0),
  }
}

pub fn Flight.pose_at_beam(self) -> Pose { @pose(@throw.seconds_to_beam()) }

// Whether the end of the body that the axis came out of swings round to face the other way.
pub fn Flight.flips_before_beam(self) -> Bool {
  axis = @throw.axis()
  steps = min(step_at(@throw.seconds_to_beam()), @steps.size)
  @steps[..steps].any(turn => turn.rotate(axis).dot(axis) < -0.5)
}
