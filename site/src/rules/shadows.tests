import math { pi }
import extra/space/shapes
import ./flights { Flight }
import ./geometry { Rotation }
import ./objects { Object }
import ./parts { block }
import ./silhouettes { likeness }
import ./throws { Throw }

fn posed(turn: Vector, y: F64 = 0) -> Pose {
  Pose { turn: Rotation.from_rotation_vector(turn), at: xyz(0, y, 0) }
}

fn square(x: F64, y: F64, size: F64) -> List<Point> {
  [xy(x, y), xy(x + size, y), xy(x + size, y + size), xy(x, y + size)]
}

fn area(shadow: Shadow) -> Int { shadow.silhouette().cells.count(is_paper => is_paper) }

fn moved(shadow: Shadow, shift: Point) -> Shadow {
  Shadow { patches: shadow.patches.map(patch => patch.map(corner => corner + shift)) }
}

// A slow model of a shadow, which tries one ray of light against every face.
fn is_shaded(body: Body, pose: Pose, spot: Point) -> Bool {
  inward = pose.inverse()
  source = inward.transform_point(xyz(0, 0, 5))
  end = inward.transform_point(xyz(spot.x, spot.y, -1.5))
  ray = shapes.Ray.new(source, end - source) else panic("the lamp is away from the screen")
  for part in body.parts {
    for face in part.faces {
      for i in 2..face.size {
        (a, b, c) = (part.corners[face[0]], part.corners[face[i - 1]], part.corners[face[i]])
        if ray.intersect_triangle(a, b, c) is not none { return spot.length() < 1.3 }
      }
    }
  }

  false
}

test "a silhouette is where the object stops the lamp's rays" {
  set_time_limit(120s)
  body = Object.all[each(0..Object.all.size)].body()

  // The higher of these is partly out of the light.
  throw = Throw { height: each(130, 200), swing: 40, tilt: -25, spin: 47 }
  pose = Flight(body, throw).pose_at_beam()
  shadow = cast(body, pose)
  (silhouette, center) = (shadow.silhouette(), shadow.balance_point())
  for row in 0..360 by 9 {
    for column in 0..360 by 9 {
      spot = center + xy(F64(column) - 179.5, 179.5 - F64(row)) * 0.006
      expect silhouette.covers(column, row) == is_shaded(body, pose, spot)
    }
  }
}

test "every shadow fits on the sheet" (object: Object, throw: Throw) {
  set_time_limit(120s)
  body = object.body()
  sheet = cast(body, Flight(body, throw).pose_at_beam()).silhouette()
  for i in 0..side {
    for edge in [0, side - 1] {
      expect not sheet.covers(i, edge) and not sheet.covers(edge, i)
    }
  }
}

test "a different pose with the same shadow is a perfect match" {
  brick = Body([block(:wood, 6, 3, 2)])
  target = cast(brick, posed(xyz(0, 0, 0))).silhouette()
  expect likeness(cast(brick, posed(xyz(0, pi, 0))).silhouette(), target) == 100
  expect likeness(cast(brick, posed(xyz(0, 0, pi))).silhouette(), target) == 100

  // Laid crosswise, they share 3 by 3 of the 27 squares that they cover.
  expect likeness(cast(brick, posed(xyz(0, 0, pi / 2.0))).silhouette(), target) == 33
}

test "where a shadow falls in the light doesn't change its silhouette" {
  here = Shadow { patches: [square(0.001, 0.001, 0.3)] }
  there = Shadow { patches: [square(-0.7, 0.4, 0.3)] }
  expect likeness(here.silhouette(), there.silhouette()) == 100
}

test "a key's shadow is a perfect match for the same shadow, 3 mm higher" {
  shadow = cast(Object.door_key.body(), posed(xyz(0, 0, 0)))
  expect likeness(moved(shadow, xy(0, 0.003)).silhouette(), shadow.silhouette()) == 100
}

test "any shadow gives the same silhouette wherever it falls in the light" (
  object: Object,
  throw: Throw,
  right: i8,
  up: i8,
) {
  set_time_limit(120s)
  body = object.body()
  shadow = cast(body, Pose { turn: Flight(body, throw).pose_at_beam().turn, at: xyz(0, 0, 0) })

  // That's 32 cm at most each way, which keeps all of it in the light.
  shift = xy(F64(right), F64(up)) * 0.0025
  expect likeness(moved(shadow, shift).silhouette(), shadow.silhouette()) == 100
}

test "patches that overlap count once" {
  shadow = Shadow { patches: [square(0.003, 0.003, 0.6), square(0.003, 0.003, 0.3)] }
  expect area(shadow) == 100 * 100
  expect (shadow.balance_point() - xy(0.303, 0.303)).length() < 1e-9
}

test "there's no shadow outside the light" {
  expect area(Shadow { patches: [square(1, 1, 0.3)] }) == 0
}
