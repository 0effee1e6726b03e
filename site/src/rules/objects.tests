test "every part of every object is convex, give or take a twisted face" {
  object = Object.all[each(0..Object.all.size)]
  for part in object.body().parts {
    for face in part.faces {
      normal = part.normal(face)
      expect part.corners.all(corner => normal.dot(corner - part.corners[face[0]]) < 0.01)
    }
  }
}
