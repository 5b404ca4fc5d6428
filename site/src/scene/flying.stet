// Where the ribbons fly.
import ../rules/counts { Keeper }
import ../rules/motion { Point, mix }
import ./boasts { Boast }
import ./shot { Shot }
import ./stage { Stage }

// Scrolled down or stepped back, the ribbons keep to this much of the top of the picture.
pub const ribbon_strip = 112.0

// How far the view scrolls while the ribbons move there.
const perching_distance = 150.0

// Where a ribbon's middle is, and how large it is.
pub data Placing { at: Point, size: F64 }

pub fn placing_of(boast: Boast, shot: Shot) -> Placing {
  stage = shot.stage
  x = stage.street_left + (if stage.is_upright { 270.0 } else { 225.0 })
  (from, to) = (over_the_pen(boast, stage), in_the_strip(boast, x))
  share = min((stage.lane_y - shot.lane_y) / perching_distance, 1.0)
  Placing {
    at: Point { x: mix(from.at.x, to.at.x, share), y: mix(from.at.y, to.at.y, share) },
    size: mix(from.size, to.size, share),
  }
}

// Two that are tied have to share the sky.
fn over_the_pen(boast: Boast, stage: Stage) -> Placing {
  if not stage.is_upright { return beyond_the_leaps(boast, stage) }
  (at, size) = (Point { x: stage.width / 2.0, y: stage.lane_y - 278.0 }, 0.84)
  if not boast.is_tied { return Placing { at, size } }
  side = if boast.keeper == :baker { -size } else { size }
  Placing {
    at: Point { x: at.x + 70.0 * side, y: at.y + 10.0 * size + 27.0 * side },
    size: 0.72 * size,
  }
}

// Beside the shops, the sheep leap through the left of the sky. So the ribbons hang from its top
// right corner, and are smaller where it's narrow.
fn beyond_the_leaps(boast: Boast, stage: Stage) -> Placing {
  sky = min(stage.width - stage.pen_left, 1040.0)
  size = sky / 800.0 * (if boast.is_tied { 0.74 } else { 1.0 })
  (from_right, from_top) = match boast.keeper {
    :baker if boast.is_tied => (332.0, 34.0)
    :barber if boast.is_tied => (274.0, 100.0)
    else => (300.0, 34.0)
  }

  Placing { at: Point { x: stage.pen_left + sky - from_right * size, y: from_top * size }, size }
}

fn in_the_strip(boast: Boast, x: F64) -> Placing {
  y = if not boast.is_tied { 46.0 } else if boast.keeper == :baker { 27.0 } else { 73.0 }
  Placing { at: Point { x, y }, size: 0.72 }
}

// For someone who has stepped back, the keepers are in the strip, with their ribbons between them.
pub fn portrait_at(keeper: Keeper, stage: Stage) -> Point {
  reach = if stage.is_upright { 214.0 } else { 360.0 }
  Point { x: stage.width / 2.0 + (if keeper == :baker { -reach } else { reach }), y: 56.0 }
}

pub fn between_the_portraits(boast: Boast, stage: Stage) -> Placing {
  y = if not boast.is_tied { 40.0 } else if boast.keeper == :baker { 26.0 } else { 69.0 }
  size = if boast.is_tied { 0.64 } else if stage.is_upright { 0.58 } else { 1.0 }
  Placing { at: Point { x: stage.width / 2.0, y }, size }
}

// The top of the fence's knob. It doesn't shrink with the picture, and neither does "Back to the
// top", so it's style.css that keeps it clear of that button and the ribbons.
pub fn knob_of(shot: Shot) -> Point {
  Point { x: shot.fence_x + 16.0, y: max(shot.lane_y - 12.0, 12.0) }
}
