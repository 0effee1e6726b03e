// The room is measured in meters, from the point where the middle of the beam meets the plane that
// things are thrown in. x runs to the right, y up, and z toward the lamp and the player.
import vectors
import extra/space

pub type Point = vectors.Vec2<F64>
pub type Vector = vectors.Vec3<F64>
pub type Rotation = space.Quat<F64>
pub type Matrix = space.Mat3<F64>
pub type Pose = space.Pose<F64>

pub fn xy(x: F64, y: F64) -> Point { vectors.vec2(x, y) }

pub fn xyz(x: F64, y: F64, z: F64) -> Vector { vectors.vec3(x, y, z) }
