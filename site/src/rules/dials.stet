// The five settings that make up a throw.
import ./geometry { Point }
import ./throws { Throw, hand }

pub table Dial | label: Str | low: Int | high: Int {
  height       | "Height"   | 60       | 260
  reach        | "Reach"    | 240      | 600
  swing        | "Swing"    | -90      | 90
  tilt         | "Tilt"     | -90      | 90
  spin         | "Spin"     | -120     | 120
}

pub fn Dial.reading(self, throw: Throw) -> Int {
  // A dial's range takes in every legal throw, so the player can repeat any of the cutter's.
  claim @low <= result <= @high

  match self {
    :height => throw.height
    :reach => throw.reach
    :swing => throw.swing
    :tilt => throw.tilt
    :spin => throw.spin
  }
}

// A dial stops at its ends, and leaves the others alone.
pub fn Dial.set(self, edit throw: Throw, wanted: Int) {
  claim @reading(throw) == min(max(wanted, @low), @high)
  claim every other: Dial {
    other == self or other.reading(throw) == other.reading(old throw)
  }

  value = wanted.clamp(@low, @high)
  match self {
    :height => throw.height = value
    :reach => throw.reach = value
    :swing => throw.swing = value
    :tilt => throw.tilt = value
    :spin => throw.spin = value
  }
}

// No part of a throw is hidden from the dials, so copying their readings copies the throw.
pub proof fn dials_show_the_whole_throw(players: Throw, cutters: Throw) {
  require every dial: Dial { dial.reading(players) == dial.reading(cutters) }
  claim players == cutters
}

pub fn Dial.describe(self, value: Int) -> Text {
  match self {
    :height | :reach => "{value} cm"
    :swing => either_way(value, "left", "right")
    :tilt => either_way(value, "down", "up")
    :spin => if value < 0 { "{-value} rpm back" } else { "{value} rpm" }
  }
}

fn either_way(degrees: Int, negative: Str, positive: Str) -> Text {
  if degrees == 0 { return "0°" }
  "{degrees.abs()}° {if degrees < 0 { negative } else { positive }}"
}

fn nearest(value: F64) -> Int { value.round().to_int_clamped() }

// Brings the top of the arc as near to a point as it can legally go.
pub fn move_peak(edit throw: Throw, to: Point) {
  Dial.height.set(edit throw, nearest((to.y - hand.y) * 100.0))
  Dial.reach.set(edit throw, nearest((to.x - hand.x) * 200.0))
}

// Points the axis at a spot on the near half of a globe of radius 1, or else at the nearest edge.
pub fn point_axis(edit throw: Throw, at: Point) {
  spot = at / max(at.length(), 1.0)
  depth = max(1.0 - spot.length_squared(), 0.0).sqrt()
  Dial.swing.set(edit throw, nearest(spot.x.atan2(depth).to_degrees()))
  Dial.tilt.set(edit throw, nearest(spot.y.atan2(spot.x.hypot(depth)).to_degrees()))
}

test "the axis goes where it's pointed" (wanted: Throw) {
  var throw = Throw {}
  point_axis(edit throw, wanted.axis().xy())
  expect (throw.axis() - wanted.axis()).length() < 1e-9
}

test "the peak goes where it's put" (wanted: Throw) {
  var throw = Throw { ..wanted, height: 60, reach: 240 }
  move_peak(edit throw, wanted.peak())
  expect throw == wanted
}
