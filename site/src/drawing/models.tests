import math { pi }
import ../rules/geometry { Rotation }
import ../rules/parts { block }

fn painted(model: Model, turn: Vector) -> List<Material> {
  pose = Pose { turn: Rotation.from_rotation_vector(turn), at: xyz(0, 0, 0) }
  model.facets(pose).map(facet => facet.material)
}

test "only the faces that look toward the lamp are painted" {
  cube = Model(Body([block(:wood, 1, 1, 1)]))
  expect painted(cube, xyz(0, 0, 0)).size == 1
  expect painted(cube, xyz(0.6, 0.6, 0)).size == 3
}

test "the nearer part is painted last, even when its center is farther away" {
  board = Model(Body([block(:iron, 1, 1, 1).moved(9, 0, 1), block(:wood, 20, 20, 1)]))
  expect painted(board, xyz(0, 0.5, 0)).last() == :iron
  expect painted(board, xyz(0, pi + 0.5, 0)).last() == :wood
}
