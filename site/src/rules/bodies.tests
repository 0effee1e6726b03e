import ./geometry { Rotation }
import ./parts { block }

test "a brick has the inertia that the textbook gives" {
  // Its diagonal is 7, so scaling makes each side 1.2 / 7 as long.
  brick = Body([block(:wood, 2, 3, 6).moved(5, -4, 1)])
  twelfth_of_mass = 36.0 / 12.0 * (1.2 / 7.0).powi(5)
  expect (brick.inertia.x - xyz(9 + 36, 0, 0) * twelfth_of_mass).length() < 1e-12
  expect (brick.inertia.y - xyz(0, 4 + 36, 0) * twelfth_of_mass).length() < 1e-12
  expect (brick.inertia.z - xyz(0, 0, 4 + 9) * twelfth_of_mass).length() < 1e-12
}

test "a brick that's held askew has the same inertia about its own axes" {
  turn = Rotation.from_rotation_vector(xyz(0.3, -0.7, 0.5))
  brick = Body([block(:wood, 2, 3, 6).mapped(corner => turn.rotate(corner))])
  twelfth_of_mass = 36.0 / 12.0 * (1.2 / 7.0).powi(5)
  for (edge, squares) in [(xyz(1, 0, 0), 45.0), (xyz(0, 1, 0), 40.0), (xyz(0, 0, 1), 13.0)] {
    axis = turn.rotate(edge)
    expect (brick.inertia.apply(axis) - axis * (squares * twelfth_of_mass)).length() < 1e-12
  }
}

test "a body balances nearer to its heavy end" {
  body = Body([block(:wood, 1, 1, 1), block(:iron, 1, 1, 1).moved(4, 0, 0)])
  expect (body.parts[0].center().x / body.parts[1].center().x).is_near(-3.0, 1e-9)
}
