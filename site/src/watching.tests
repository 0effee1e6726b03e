// Reads the stage's drawing back, and works out which moment of a throw it shows.
import test_tabs { BrowserTab, css }
import ./playing { choose, open_quietly, set_dials }
import ./rules/bodies { Body }
import ./rules/flights { Flight }
import ./rules/geometry { Point, xy }
import ./rules/objects { Object }
import ./rules/throws { Throw }

// A throw that's set up on a page, and the flight that ought to follow.
pub data Scene { tab: BrowserTab, body: Body, flight: Flight }

pub fn Scene.new(title: Str, object: Object, throw: Throw) -> Scene {
  tab = open_quietly()
  if tab.texts(css(".caption")) != [title] { choose(tab, title) }
  set_dials(tab, throw)
  tab.set_frame_rate(10)
  body = object.body()
  Scene { tab, flight: Flight(body, throw), body }
}

// One turns steadily and the other wobbles. Neither is the cutter's throw, or the opening one.
pub fn each_scene() -> Scene {
  (title, object, throw) = each(
    ("The High Kick", Object.boot, Throw { height: 130, spin: 45 }),
    ("The Llama", Object.chair, Throw { reach: 520, swing: 50, tilt: -35, spin: -40 }),
  )

  Scene(title, object, throw)
}

// The points of an SVG path that has only straight lines.
pub fn points_of(tab: BrowserTab, selector: Str) -> List<Point> {
  path = tab.attribute(css(selector), "d") else panic("it's a path")
  spaced = path.replace("M", " ").replace("L", " ").replace("Z", " ")
  numbers = spaced.words().list().map(word => word.to_float() else panic("it's a number"))
  List.filled_by(numbers.size / 2, i => xy(numbers[2 * i], numbers[2 * i + 1]))
}

// How many seconds into its flight a solid is drawn, or none if the flight has no such pose.
pub fn Scene.moment_of_solid(self, selector: Str) -> F64? {
  var points = List<Point>()
  for place in 1..=@tab.count(css("{selector} path")) {
    points += points_of(@tab, "{selector} path:nth-child({place})")
  }

  @moment_of(points)
}

pub fn Scene.moment_of_shadow(self) -> F64? { @moment_of(points_of(@tab, ".shadow")) }

// These throws travel faster than they spin, so the left edge moves steadily right and tells the
// time. Paths are rounded to a tenth of a pixel, which takes far less than a millisecond to cross.
fn Scene.moment_of(self, drawn: [Point]) -> F64? {
  var early = 0.0, late = @flight.throw.seconds_to_land()
  for _ in 0..20 {
    middle = (early + late) / 2.0
    if left_edge(@corners(middle)) < left_edge(drawn) { early = middle } else { late = middle }
  }

  corners = @corners(early)
  is_match = drawn.all(point => corners.any(corner => (corner - point).length() < 0.3))
  if is_match { early } else { none }
}

pub fn is_same_moment(a: F64?, b: F64) -> Bool {
  a is some(seconds) and (seconds - b).abs() < 0.001
}

// The lamp is 5 m from the throw and 6.5 m from the screen, where a meter is 120 pixels.
fn Scene.corners(self, seconds: F64) -> List<Point> {
  pose = @flight.pose(seconds)
  corners = @body.parts.flat_map(part => part.corners.map(corner => pose.transform_point(corner)))
  corners.map(at => xy(at.x, -at.y) * (120.0 * 6.5 / (5.0 - at.z)))
}

fn left_edge(points: [Point]) -> F64 {
  points.map(point => point.x).min() else panic("something is drawn")
}
