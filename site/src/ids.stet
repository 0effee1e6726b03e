// The ids of the elements that code finds, to scroll to them or give them the focus.

pub const room = "room"
pub const throw_button = "throw"

// Pause and Go on share this, and only one of them is ever there.
pub const pause_button = "toggle"
