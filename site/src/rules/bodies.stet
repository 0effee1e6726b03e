// A rigid body: its parts, and how hard it is to turn about each axis.
import ./geometry { Matrix, Vector, xyz }
import ./parts { Part }

// Every body is scaled to reach this far from its center of mass, so each casts a good shadow.
pub const body_radius = 0.6

// The parts are centered on their center of mass.
pub type Body { pub readonly parts: List<Part>, pub readonly inertia: Matrix }

// A tetrahedron, of which the mass and the inertia have exact formulas.
data Wedge { corners: [Vector; 4], mass: F64 }

pub fn Body.new(parts: [Part]) -> Body {
  center = center_of_mass(parts.flat_map(wedges))
  distances = parts.flat_map(part => part.corners.map(corner => (corner - center).length()))
  scale = body_radius / (distances.max() else panic("a body needs a part"))
  centered = parts.map(part => part.mapped(corner => (corner - center) * scale))
  Body { inertia: inertia(centered.flat_map(wedges)), parts: centered }
}

fn wedges(part: Part) -> List<Wedge> {
  tip = part.center()
  var found = List<Wedge>()
  for face in part.faces {
    for i in 2..face.size {
      (a, b, c) = (part.corners[face[0]], part.corners[face[i - 1]], part.corners[face[i]])
      volume = (a - tip).dot((b - tip).cross(c - tip)) / 6.0
      found.push(Wedge { corners: [tip, a, b, c], mass: volume * part.material.density })
    }
  }

  found
}

fn Wedge.corner_sum(self) -> Vector { @corners[0] + @corners[1] + @corners[2] + @corners[3] }

fn center_of_mass(wedges: [Wedge]) -> Vector {
  var moment = xyz(0, 0, 0), mass = 0.0
  for wedge in wedges {
    moment += wedge.corner_sum() * (wedge.mass / 4.0)
    mass += wedge.mass
  }

  moment / mass
}

// A tetrahedron turns as a twentieth of its mass would at each corner and at the corners' sum.
fn inertia(wedges: [Wedge]) -> Matrix {
  var total = point_inertia(xyz(0, 0, 0))
  for wedge in wedges {
    share = wedge.mass / 20.0
    total += point_inertia(wedge.corner_sum()) * share
    for corner in wedge.corners { total += point_inertia(corner) * share }
  }

  total
}

fn point_inertia(at: Vector) -> Matrix {
  square = at.length_squared()
  Matrix {
    x: xyz(square, 0, 0) - at * at.x,
    y: xyz(0, square, 0) - at * at.y,
    z: xyz(0, 0, square) - at * at.z,
  }
}
