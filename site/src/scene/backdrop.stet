// Where the sky, the town and the ground are, behind the street, the whole sign or a poster.

// How much of the bottom of a picture the ground takes, until the view rises.
pub const ground_depth = 30.0

pub data Backdrop {
  width: F64,
  height: F64,
  moon_ceiling: F64,  // The moon stays below this, clear of whatever fills the top of the picture.
  ground_y: F64,
}

// As it's seen from the ground.
pub fn Backdrop.new(width: F64, height: F64, moon_ceiling: F64) -> Backdrop {
  Backdrop { width, height, moon_ceiling, ground_y: height - ground_depth }
}

// Where the ground is until the view rises.
pub fn Backdrop.floor_y(self) -> F64 { @height - ground_depth }

// How far the view has risen.
pub fn Backdrop.altitude(self) -> F64 { @ground_y - @floor_y() }
