// The convex pieces that objects are built from. Because each is convex, its shadow is a convex
// polygon, and the faces that look toward the eye never hide one another.
import math { tau }
import ./geometry { Point, Vector, xy, xyz }

const round_sides = 14
const rod_sides = 6

// The densities are relative, and are low for materials that come as hollow things.
pub table Material | density: F64 {
  wood             | 1.0
  iron             | 3.0
  brass            | 3.0
  china            | 1.0
  enamel           | 1.0
  leather          | 1.0
  cloth            | 0.2
}

// Each face lists its corners counterclockwise, as seen from outside.
pub data Part { material: Material, corners: List<Vector>, faces: List<List<Int>> }

pub fn Part.center(self) -> Vector {
  var total = xyz(0, 0, 0)
  for corner in @corners { total += corner }
  total / F64(@corners.size)
}

// The diagonals give a fair answer even for a face that's slightly twisted.
pub fn Part.normal(self, face: [Int]) -> Vector {
  first = @corners[face[2]] - @corners[face[0]]
  second = @corners[face[face.size - 1]] - @corners[face[1]]
  first.cross(second).normalize_or_zero()
}

pub fn Part.mapped(self, change: fn(Vector) -> Vector) -> Part {
  Part { ..self, corners: @corners.map(corner => change(corner)) }
}

pub fn Part.moved(self, x: F64, y: F64, z: F64) -> Part { @mapped(corner => corner + xyz(x, y, z)) }

// Stretches a skin over rings that have the same number of corners, and caps its ends.
fn skin(material: Material, rings: [List<Vector>]) -> Part {
  sides = rings[0].size
  var part = Part { material, corners: rings.flat_map(ring => ring), faces: [] }
  last_ring = part.corners.size - sides
  for start in [0, last_ring] { part.faces.push(List.filled_by(sides, side => start + side)) }
  for corner in 0..last_ring {
    next = corner - corner % sides + (corner + 1) % sides
    part.faces.push([corner, next, next + sides, corner + sides])
  }

  center = part.center()
  faces = part.faces.map(face => {
    looks_out = part.normal(face).dot(part.corners[face[0]] - center) > 0.0
    if looks_out { face } else { face.reversed() }
  })

  Part { ..part, faces }
}

// A convex outline, given some depth.
pub fn slab(material: Material, outline: [Point], depth: F64) -> Part {
  skin(material, [-0.5, 0.5].map(side => outline.map(at => xyz(at.x, at.y, side * depth))))
}

pub fn block(material: Material, width: F64, height: F64, depth: F64) -> Part {
  (x, y) = (width / 2.0, height / 2.0)
  slab(material, [xy(-x, -y), xy(x, -y), xy(x, y), xy(-x, y)], depth)
}

// A shape turned on a lathe, about the y axis. Each point of the profile is a radius and a height.
pub fn turned(material: Material, profile: [Point], sides: Int = round_sides) -> Part {
  skin(material, profile.map(at => circle(sides, at.x).map(rim => xyz(rim.x, at.y, rim.y))))
}

// A rod that's bent along a path, as one part for each stretch.
pub fn rod(material: Material, path: [Point], radius: F64, end_radius: F64? = none) -> List<Part> {
  last = path.size - 1
  taper = ((end_radius else radius) - radius) / F64(last)
  rings = List.filled_by(path.size, i => {
    across = (path[min(i + 1, last)] - path[max(i - 1, 0)]).normalize_or_zero().perpendicular()
    circle(rod_sides, radius + taper * F64(i)).map(rim => {
      at = path[i] + across * rim.x
      xyz(at.x, at.y, rim.y)
    })
  })

  List.filled_by(last, i => skin(material, rings[i..i + 2]))
}

pub fn circle(sides: Int, radius: F64) -> List<Point> {
  List.filled_by(sides, side => {
    angle = tau * F64(side) / F64(sides)
    xy(angle.cos(), angle.sin()) * radius
  })
}

// A convex cross section that's swept round the y axis, leaving a hole in the middle.
pub fn hoop(material: Material, section: [Point]) -> List<Part> {
  rings =
    circle(round_sides, 1.0).map(way => section.map(at => xyz(way.x * at.x, at.y, way.y * at.x)))
  List.filled_by(round_sides, i => skin(material, [rings[i], rings[(i + 1) % round_sides]]))
}
