// What a legal throw is, and the arc that it follows.
import json { Json }
import math { tau }
import ./geometry { Point, Vector, xy, xyz }

const gravity = 9.81
const cushion_level = -1.65

pub const hand: Point = xy(-2.8, -1.1)
pub const beam_radius = 1.0

// How far the object rises above the hand, in centimeters.
pub type Height = Int where 60 <= it <= 260

// How far it travels before it's level with the hand again, in centimeters.
pub type Reach = Int where 240 <= it <= 600

pub type Degrees = Int where -90 <= it <= 90

// Turns a minute. A positive spin is clockwise to someone whom the axis points at.
pub type Spin = Int where -120 <= it <= 120

// Every value of this type is a legal throw, for the player and the cutter alike. The axis starts
// out pointing at the player, and is then swung to the right and tilted up.
pub data Throw {
  height: Height = 110,
  reach: Reach = 560,
  swing: Degrees = 0,
  tilt: Degrees = 0,
  spin: Spin = 20,
}

pub Throw is Json

pub type Passage = through | over | under

pub fn Throw.axis(self) -> Vector {
  (swing, tilt) = (F64(@swing).to_radians(), F64(@tilt).to_radians())
  xyz(swing.sin() * tilt.cos(), tilt.sin(), swing.cos() * tilt.cos())
}

// In radians a second, as the object leaves the hand.
pub fn Throw.angular_velocity(self) -> Vector { @axis() * (F64(@spin) * -tau / 60.0) }

pub fn Throw.peak(self) -> Point { hand + xy(F64(@reach) / 200.0, F64(@height) / 100.0) }

fn seconds_to_fall(meters: F64) -> F64 { (2.0 * meters / gravity).sqrt() }

fn Throw.seconds_to_peak(self) -> F64 { seconds_to_fall(@peak().y - hand.y) }

fn Throw.forward_speed(self) -> F64 { (@peak().x - hand.x) / @seconds_to_peak() }

// Where the object's center of mass is.
pub fn Throw.position(self, seconds: F64) -> Point {
  since_peak = seconds - @seconds_to_peak()
  @peak() + xy(@forward_speed() * since_peak, -gravity / 2.0 * since_peak * since_peak)
}

pub fn Throw.seconds_to_beam(self) -> F64 { -hand.x / @forward_speed() }

pub fn Throw.seconds_to_land(self) -> F64 {
  @seconds_to_peak() + seconds_to_fall(@peak().y - cushion_level)
}

// The turns that the object would make on its way to the beam, if it didn't wobble.
pub fn Throw.turns_to_beam(self) -> F64 { F64(@spin) / 60.0 * @seconds_to_beam() }

pub fn Throw.passage(self) -> Passage {
  level = @position(@seconds_to_beam()).y

  // A few arcs cross exactly at the edge, and rounding mustn't cost them their flash.
  edge = beam_radius + 1e-9
  if level > edge { :over } else if level < -edge { :under } else { :through }
}
