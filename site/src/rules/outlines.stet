// The line that the scissors follow round a silhouette.
import ./geometry { Point, xy }
import ./shadows { cell_meters }
import ./silhouettes { Silhouette, side }

// A snip stays straight for as long as it's this close to the edge.
const tolerance = 0.7 * cell_meters

// A closed loop for each edge of the paper, holes included, in meters from its balance point.
pub data Outline { loops: List<List<Point>> }

pub fn Outline.around(silhouette: Silhouette) -> Outline {
  var loops = List<List<Point>>(), passed = Set<(Int, Int)>()
  for row in 0..side {
    for column in 0..side {
      is_top_edge = silhouette.covers(column, row) and not silhouette.covers(column, row - 1)
      if is_top_edge and not passed.has((column, row)) {
        stairs = walk_round(silhouette, Ant { column, row }, edit passed)
        snips = straightened(smoothed(stairs))

        // A speck or a sliver keeps its stairs, or it would be worn down to a point or a line.
        loops.push(if snips.size > 3 { snips } else { stairs })
      }
    }
  }

  Outline { loops }
}

// It stands on a cell of paper, with the edge on its left.
data Ant { column: Int, row: Int, east: Int = 1, south: Int = 0 }

fn Ant.edge_point(self) -> Point {
  x = F64(@column - side / 2) + F64(1 + @south) / 2.0
  y = F64(@row - side / 2) + F64(1 - @east) / 2.0
  xy(x, -y) * cell_meters
}

fn Ant.next(self, silhouette: Silhouette) -> Ant {
  ahead = Ant { ..self, column: @column + @east, row: @row + @south }
  left = Ant { column: ahead.column + @south, row: ahead.row - @east, east: @south, south: -@east }
  if not silhouette.covers(ahead.column, ahead.row) {
    return Ant { ..self, east: -@south, south: @east }
  }

  if silhouette.covers(left.column, left.row) { left } else { ahead }
}

// The walk ends where it began. `passed` collects the cells whose top edges it has gone along.
fn walk_round(silhouette: Silhouette, start: Ant, edit passed: Set<(Int, Int)>) -> List<Point> {
  var ant = start
  var points: List<Point> = [start.edge_point()]
  loop {
    if ant.east == 1 { passed.add((ant.column, ant.row)) }
    ant = ant.next(silhouette)
    points.push(ant.edge_point())
    if ant == start { return points }
  }
}

// Averages each point of a closed loop with its neighbors, to wear down the cells' stairs.
fn smoothed(points: [Point]) -> List<Point> {
  List.filled_by(points.size, i => {
    var total = xy(0, 0)
    for near in i - 2..=i + 2 { total += points[near.floor_mod(points.size - 1)] }
    total / 5.0
  })
}

// This is the method of Douglas and Peucker.
fn straightened(points: [Point]) -> List<Point> {
  (first, last) = (points[0], points[points.size - 1])
  var corner = 0, farthest = tolerance
  for i, point in points {
    distance = distance_to_snip(point, first, last)
    if distance > farthest { (corner, farthest) = (i, distance) }
  }

  if corner == 0 { return [first, last] }
  straightened(points[..=corner]) + straightened(points[corner..])[1..]
}

fn distance_to_snip(point: Point, from: Point, to: Point) -> F64 {
  snip = to - from
  share = if from == to { 0.0 } else { (point - from).dot(snip) / snip.length_squared() }
  (from.mix(to, share.clamp(0.0, 1.0)) - point).length()
}

// The lines that have been cut so far, and where the scissors are and which way they're going.
pub data Cut { lines: List<List<Point>>, at: Point, heading: Point }

pub fn Outline.length(self) -> F64 {
  var total = 0.0
  for points in @loops {
    for i in 1..points.size { total += (points[i] - points[i - 1]).length() }
  }

  total
}

pub fn Outline.cut(self, share: F64) -> Cut {
  var cut = Cut { lines: [], at: xy(0, 0), heading: xy(1, 0) }
  var remaining = @length() * share
  for line, points in @loops {
    cut.lines.push([points[0]])
    for i in 1..points.size {
      snip = points[i] - points[i - 1]
      cut.heading = snip.normalize_or_zero()
      cut.at = points[i - 1] + cut.heading * min(snip.length(), remaining)
      cut.lines[line].push(cut.at)
      remaining -= snip.length()
      if remaining <= 0.0 { return cut }
    }
  }

  cut
}
