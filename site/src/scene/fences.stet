// Where the pen's two fences stand, with the knob that's on the right one and the hint beside it.
import ../rules/motion { Point }
import ./shot { Shot }
import ./stage { Placing }

// How far the middle of each fence is outside the sheep's places.
const left_offset = 12.0
const right_offset = 16.0

// How far the fences' tops are below the line's feet, and their own feet below the ground.
const top_drop = 10.0
const footing = 8.0

// How far the knob's top is above the line's feet, and how near it may get to the picture's top.
const knob_rise = 12.0
const knob_margin = 12.0

// `left_x` and `right_x` are the fences' middles.
pub data Fences { left_x: F64, right_x: F64, top: F64, bottom: F64 }

pub fn Fences.new(shot: Shot) -> Fences {
  Fences {
    left_x: shot.stage.pen_left - left_offset,
    right_x: shot.fence_x + right_offset,
    top: shot.lane_y + top_drop,
    bottom: shot.ground_y + footing,
  }
}

// The top of the knob. It doesn't shrink with the picture, and neither does "Back to the top", so
// it's `.fence` in style.css that keeps it clear of that button and of the picture's side.
pub fn knob_of(shot: Shot) -> Point {
  Point { x: Fences(shot).right_x, y: max(shot.lane_y - knob_rise, knob_margin) }
}

// The hint scrolls away with the top of the pen, and stays outside it if there's room.
// `half_length` is the hint's at a size of 1.
pub fn placing_of_hint(shot: Shot, half_length: F64) -> Placing {
  // The knob doesn't shrink much with the picture, and neither does the hint.
  pixel = 1.0 / min(shot.stage.scale, 1.0)
  (knob, size) = (knob_of(shot), max(0.5, 0.42 * pixel))
  (half, clearance) = (half_length * size, 26.0 * pixel)
  side = if knob.x + clearance + 2.0 * half < shot.stage.width { 1.0 } else { -1.0 }
  Placing { at: Point { x: knob.x + side * (clearance + half), y: shot.lane_y + 16.0 }, size }
}
