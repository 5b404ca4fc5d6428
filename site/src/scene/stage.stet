// Fits the street and the pen into a canvas of any shape. Lengths are in the scene's own units,
// from its top left corner. The sheep's arcs were chosen for these sizes, so before you change one,
// read the top of leaps.stet.
import ../rules/counts { Keeper }
import ../rules/motion { Point }
import ../rules/night { gap, station_of }
import ../rules/pen { widest }
import ./backdrop { Backdrop, ground_depth }

// How far apart the sheep in the line are.
pub const line_spacing = 68.0

// A narrow pen has larger sheep than a wide one. The lower this is, the more they differ.
const zoom_damping = 14.0

pub data Stage {
  scale: F64,  // The page's pixels for each unit.
  width: F64,
  height: F64,
  is_upright: Bool,  // On an upright screen the pen is in front of the shops, and not beside them.
  street_left: F64,
  lane_y: F64,  // Where the feet of the sheep in the line are.
  pen_left: F64,
  pen_room: F64,  // The width of the widest pen.
}

// Where the middle of some lettering goes, and how large it is.
pub data Placing { at: Point, size: F64 }

pub fn Stage.new(pixels_across: F64, pixels_down: F64) -> Stage {
  (across, down) = (max(pixels_across, 1.0), max(pixels_down, 1.0))
  is_upright = across < down * 1.15
  scale = if is_upright {
    min(across / 540.0, down / 680.0)
  } else {
    min(across / 1280.0, down / 620.0)
  }

  (width, height) = (across / scale, down / scale)
  used = min(width, 1400.0)
  street_left = (width - (if is_upright { 540.0 } else { used })) / 2.0
  Stage {
    scale,
    width,
    height,
    is_upright,
    street_left,
    lane_y: if is_upright { 316.0 } else { 232.0 },
    pen_left: if is_upright { 18.0 } else { street_left + 466.0 },
    pen_room: if is_upright { width - 62.0 } else { used - 516.0 },
  }
}

// Where the ground is until the view starts to rise.
pub fn Stage.floor_y(self) -> F64 { @height - ground_depth }

pub fn Stage.backdrop(self) -> Backdrop { Backdrop(@width, @height, @lane_y) }

// The point of the line that's this far before the jump.
pub fn Stage.line_x(self, distance: Int) -> F64 {
  @street_left + 412.0 - F64(distance) / F64(gap) * line_spacing
}

pub fn Stage.shop_x(self, keeper: Keeper) -> F64 { @line_x(station_of(keeper)) }

// A sheep's width, when the fence is `span` sheep from the left.
pub fn Stage.sheep_width(self, span: F64) -> F64 { @zoom_reach() / (span + zoom_damping) }

pub fn Stage.fence_x(self, span: F64) -> F64 { @pen_left + span * @sheep_width(span) }

// The reverse of `fence_x`, which keeps the fence under the hand that drags it.
pub fn Stage.span_at(self, x: F64) -> F64 {
  inside = (x - @pen_left).clamp(0.0, @pen_room)
  zoom_damping * inside / (@zoom_reach() - inside)
}

fn Stage.zoom_reach(self) -> F64 { @pen_room * (F64(widest) + zoom_damping) / F64(widest) }
