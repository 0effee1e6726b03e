import ./flights { Flight }
import ./objects { Object }
import ./throws { Throw }

// Outer edges go clockwise and holes go the other way, so holes are taken off.
fn enclosed_area(outline: Outline) -> F64 {
  var total = 0.0
  for points in outline.loops {
    for i in 1..points.size { total += points[i].cross(points[i - 1]) / 2.0 }
  }

  total
}

fn sheet(has_paper: fn(Point) -> Bool) -> Silhouette {
  cells = List.filled_by(side * side, i => {
    has_paper(xy(F64(i % side) - 179.5, 179.5 - F64(i / side)) * cell_meters)
  })

  Silhouette { cells }
}

test "a ring is cut round its outside, and then its inside" {
  center = xy(0.2, 0.3)
  outline = Outline.around(sheet(at => 0.25 < (at - center).length() < 0.5))
  expect outline.loops.size == 2
  for i, radius in [0.5, 0.25] {
    expect outline.loops[i].all(at => ((at - center).length() - radius).abs() < cell_meters)
  }
}

test "an outline is closed, and holds the area that's scored" (object: Object, throw: Throw) {
  body = object.body()
  silhouette = shadows.cast(body, Flight(body, throw).pose_at_beam()).silhouette()
  outline = Outline.around(silhouette)
  expect outline.loops.all(points => points.first() == points.last())
  scored = F64(silhouette.cells.count(is_paper => is_paper)) * cell_meters * cell_meters
  expect (enclosed_area(outline) - scored).abs() <= outline.length() * cell_meters
}

test "the speck of a boot that only grazes the light still has an outline" {
  body = Object.boot.body()
  throw = Throw { height: 255, reach: 492, swing: 2, tilt: 17, spin: -120 }
  speck = shadows.cast(body, Flight(body, throw).pose_at_beam()).silhouette()
  expect enclosed_area(Outline.around(speck)) > 0.0
}

test "no scrap or pinhole is too small to be cut round" (pattern: u32, is_hole: Bool) {
  set_time_limit(120s)
  var cells = List.filled(side * side, is_hole)
  for bit in 0..32 {
    if (pattern >> bit) & 1 == 1 { cells[(100 + bit / 6) * side + 100 + bit % 6] = not is_hole }
  }

  outline = Outline.around(Silhouette { cells })
  expect outline.loops.all(points => enclosed_area(Outline { loops: [points] }).abs() > 1e-9)
  scored = F64(cells.count(is_paper => is_paper)) * cell_meters * cell_meters
  expect (enclosed_area(outline) - scored).abs() <= outline.length() * cell_meters
}

test "the scissors go round at a steady pace" {
  outline = Outline { loops: [[xy(0, 0), xy(3, 0), xy(3, -1), xy(0, -1), xy(0, 0)]] }
  expect outline.cut(0).at == xy(0, 0)
  cut = outline.cut(0.625)
  expect cut.lines == [[xy(0, 0), xy(3, 0), xy(3, -1), xy(2, -1)]]
  expect cut.at == xy(2, -1) and cut.heading == xy(-1, 0)
  expect outline.cut(1).lines == outline.loops
}

test "a blank sheet has nothing to cut" {
  expect Outline.around(sheet(_ => false)).cut(0.5).lines.is_empty()
}
