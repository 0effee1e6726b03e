// The shadow that the lamp throws on the paper screen, and the silhouette that's taken from it.
import ./bodies { Body }
import ./geometry { Point, Pose, Vector, xy, xyz }
import ./silhouettes { Silhouette, side }
import ./throws { beam_radius }

const screen_z = -1.5
const strip_count = 400

pub const lamp: Vector = xyz(0, 0, 5)
pub const magnification = (lamp.z - screen_z) / lamp.z

// The lamp lights a circle on the screen, and outside that there's no shadow to see.
pub const light_radius = beam_radius * magnification
pub const cell_meters = 0.006

// A convex patch for each part of a body, in meters from the middle of the light.
pub data Shadow { patches: List<List<Point>> }

// Where the ray from the lamp through a point meets the screen.
pub fn project(point: Vector) -> Point { point.xy() * ((lamp.z - screen_z) / (lamp.z - point.z)) }

pub fn cast(body: Body, pose: Pose) -> Shadow {
  patches = body.parts.map(part => {
    convex_hull(part.corners.map(corner => project(pose.transform_point(corner))))
  })

  Shadow { patches }
}

// This is Andrew's monotone chain, so every hull goes counterclockwise.
fn convex_hull(points: [Point]) -> List<Point> {
  sorted = points.sorted_by(point => (point.x, point.y))
  half_hull(sorted) + half_hull(sorted.reversed())
}

fn half_hull(sorted: [Point]) -> List<Point> {
  var chain = List<Point>()
  for point in sorted {
    while chain is [.., a, b] and (b - a).cross(point - a) <= 0.0 { _ = chain.pop() }
    chain.push(point)
  }

  // The other half begins with this point.
  _ = chain.pop()
  chain
}

// The point of the screen that the lit part of the shadow would balance on, if it were cut out.
pub fn Shadow.balance_point(self) -> Point {
  levels = @patches.flat_map(patch => patch.map(corner => corner.y))
  [bottom, .., top] = levels.sorted() else panic("a shadow has corners")

  // It's weighed in strips that move with it, so that it balances alike wherever it falls.
  var moment = xy(0, 0), area = 0.0
  for strip in 0..strip_count {
    y = bottom + (top - bottom) * (F64(strip) + 0.5) / F64(strip_count)
    for (left, right) in @spans(y) {
      moment += xy((left + right) / 2.0, y) * (right - left)
      area += right - left
    }
  }

  if area == 0.0 { xy(0, 0) } else { moment / area }
}

// The sheet is centered on the balance point, so where the shadow fell leaves no trace.
pub fn Shadow.silhouette(self) -> Silhouette {
  center = @balance_point()
  var cells = List.filled(side * side, false)
  for row in 0..side {
    for (left, right) in @spans(center.y - (F64(row - side / 2) + 0.5) * cell_meters) {
      for column in nearest_column(left - center.x)..nearest_column(right - center.x) {
        cells[row * side + column] = true
      }
    }
  }

  Silhouette { cells }
}

fn nearest_column(x: F64) -> Int {
  (x / cell_meters + F64(side / 2)).round().to_int_clamped(0, side)
}

// The stretches of a level line that are in shadow, from left to right, with no overlaps.
fn Shadow.spans(self, y: F64) -> List<(F64, F64)> {
  if y.abs() >= light_radius { return [] }
  edge = (light_radius * light_radius - y * y).sqrt()
  var spans = List<(F64, F64)>(), reached = -edge
  for (left, right) in @patches.filter_map(patch => span(patch, y)).sorted_by(found => found.0) {
    (from, to) = (max(left, reached), min(right, edge))
    if from < to {
      spans.push((from, to))
      reached = to
    }
  }

  spans
}

fn span(patch: [Point], y: F64) -> (F64, F64)? {
  var left = F64.infinity(), right = -F64.infinity()
  for i, a in patch {
    b = patch[(i + 1) % patch.size]
    if (a.y <= y) == (b.y <= y) { continue }
    x = a.x + (b.x - a.x) * (y - a.y) / (b.y - a.y)
    left = min(left, x)
    right = max(right, x)
  }

  if left < right { (left, right) } else { none }
}
