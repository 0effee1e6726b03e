// The measurements that the room's pictures share, each in its own picture's units, where y runs
// down.
import ../rules/shadows { light_radius }
import ./paths { pixels_per_meter }

pub data ViewBox { left: F64, top: F64, width: F64, height: F64 }

pub fn ViewBox.attribute(self) -> Text { "{@left} {@top} {@width} {@height}" }

// Its origin is the middle of the beam. It holds every legal throw of every object, and those land
// well to the right of that.
pub const stage_box = ViewBox { left: -440, top: -350, width: 1080, height: 600 }

// Its origin is the middle of the profile.
pub const frame_box = ViewBox { left: -190, top: -210, width: 380, height: 440 }

// The screen is farther away than the throw, so it appears a little higher.
pub const screen_y = -20.0
pub const lantern_y = 212.0

// The radius of the circle that the lantern lights on the screen.
pub const lit_radius = light_radius * pixels_per_meter
