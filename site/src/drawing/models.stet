// Paints a body as the lamp sees it. SVG has no depth, so the parts are painted from back to front.
import ../rules/bodies { Body }
import ../rules/geometry { Point, Pose, Vector, xyz }
import ../rules/parts { Material, Part }
import ../rules/shadows { lamp, project }

// Things are shaded as if by a window, above and to the left.
const daylight: Vector = xyz(-0.48, 0.6, 0.64)

// `dividers[a][b]` lies between part a and an earlier part b, and faces b.
pub type Model { pub readonly body: Body, dividers: List<List<Plane>> }

data Plane { normal: Vector, offset: F64 }

// One face, in meters on the screen. Its brightness is from 0 to 1.
pub data Facet { corners: List<Point>, material: Material, brightness: F64 }

data Sketch { facets: List<Facet>, low: Point, high: Point }

pub fn Model.new(take body: Body) -> Model {
  dividers = List.filled_by(body.parts.size, a => {
    List.filled_by(a, b => divider(body.parts[a], body.parts[b]))
  })

  Model { body, dividers }
}

fn extent(part: Part, way: Vector) -> F64 {
  part.corners.map(corner => corner.dot(way)).max() else panic("a part has corners")
}

// Picks the plane that leaves the widest gap, or that cuts least into parts that are joined.
fn divider(a: Part, b: Part) -> Plane {
  normals = a.faces.map(face => a.normal(face)) + b.faces.map(face => -b.normal(face))
  normal = normals.min_by(way => extent(a, way) + extent(b, -way)) else panic("a part has faces")
  Plane { normal, offset: (extent(a, normal) - extent(b, -normal)) / 2.0 }
}

pub fn Model.facets(self, pose: Pose) -> List<Facet> {
  eye = pose.inverse().transform_point(lamp)
  sketches = @body.parts.map(part => sketch(part, pose, eye))
  var painted = List<Facet>(), started = Set<Int>()
  for part in 0..sketches.size { @paint(part, sketches, eye, edit started, edit painted) }
  painted
}

// Paints whatever a part may hide, and then the part itself.
fn Model.paint(
  self,
  part: Int,
  sketches: [Sketch],
  eye: Vector,
  edit started: Set<Int>,
  edit painted: List<Facet>,
) {
  if started.has(part) { return }
  started.add(part)
  for other in 0..sketches.size {
    if other != part and sketches[part].overlaps(sketches[other]) and @is_nearer(part, other, eye) {
      @paint(other, sketches, eye, edit started, edit painted)
    }
  }

  painted.extend(sketches[part].facets)
}

fn Model.is_nearer(self, part: Int, other: Int, eye: Vector) -> Bool {
  plane = @dividers[max(part, other)][min(part, other)]
  (plane.normal.dot(eye) > plane.offset) == (part < other)
}

fn Sketch.overlaps(self, other: Sketch) -> Bool {
  shared = @high.min(other.high) - @low.max(other.low)
  shared.x > 0.0 and shared.y > 0.0
}

fn sketch(part: Part, pose: Pose, eye: Vector) -> Sketch {
  corners = part.corners.map(corner => project(pose.transform_point(corner)))
  var drawn = Sketch { facets: [], low: corners[0], high: corners[0] }
  for corner in corners {
    drawn.low = drawn.low.min(corner)
    drawn.high = drawn.high.max(corner)
  }

  for face in part.faces {
    normal = part.normal(face)
    if normal.dot(eye - part.corners[face[0]]) <= 0.0 { continue }
    brightness = (1.0 + pose.turn.rotate(normal).dot(daylight)) / 2.0
    drawn.facets.push(Facet {
      corners: face.map(i => corners[i]),
      material: part.material,
      brightness,
    })
  }

  drawn
}
