// Turns shapes in the room's meters into SVG paths, where y runs down.
import ../rules/geometry { Point, xy }

pub const pixels_per_meter = 120.0

pub fn pixels(at: Point) -> Point { xy(at.x, -at.y) * pixels_per_meter }

pub fn pair(at: Point) -> Text { "{at.x.round_to(1)} {at.y.round_to(1)}" }

pub fn translation(to: Point) -> Text { "translate({pair(pixels(to))})" }

pub fn line(points: [Point]) -> Text { "M" + points.map(at => pair(pixels(at))).join("L") }

pub fn lines(all: [List<Point>]) -> Text { all.map(points => line(points)).join("") }

pub fn polygons(all: [List<Point>]) -> Text { all.map(points => line(points) + "Z").join("") }

expect polygons([[xy(0, 1), xy(0.5, 0.5), xy(-1, -0.001)]]) == "M0 -120L60 -60L-120 0.1Z"
