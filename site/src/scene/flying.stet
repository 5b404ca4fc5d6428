// Where the ribbons fly.
import ../rules/motion { Point, mix }
import ./boasts { Boast }
import ./shot { Shot }
import ./stage { Placing, Stage }

// Scrolled down or stepped back, the ribbons keep to this much of the top of the picture.
pub const ribbon_strip = 112.0

// How far the view scrolls while the ribbons move there.
const perching_distance = 150.0

pub fn placing_of(boast: Boast, shot: Shot) -> Placing {
  stage = shot.stage
  x = stage.street_left + (if stage.is_upright { 270.0 } else { 225.0 })
  from = if stage.is_upright {
    above_the_leaps(boast, stage)
  } else {
    beyond_the_leaps(boast, stage)
  }

  to = in_the_strip(boast, x)
  share = min((stage.lane_y - shot.lane_y) / perching_distance, 1.0)
  Placing {
    at: Point { x: mix(from.at.x, to.at.x, share), y: mix(from.at.y, to.at.y, share) },
    size: mix(from.size, to.size, share),
  }
}

// On an upright screen, the sheep leap under the ribbons. Two that are tied have to share the sky.
fn above_the_leaps(boast: Boast, stage: Stage) -> Placing {
  (at, size) = (Point { x: stage.width / 2.0, y: stage.lane_y - 278.0 }, 0.84)
  if not boast.is_tied { return Placing { at, size } }
  side = if boast.keeper == :baker { -size } else { size }
  Placing {
    at: Point { x: at.x + 70.0 * side, y: at.y + 10.0 * size + 27.0 * side },
    size: 0.72 * size,
  }
}

// Beside the shops, the sheep leap through the left of the sky. So the ribbons hang from its top
// right corner, and are smaller where it's narrow.
fn beyond_the_leaps(boast: Boast, stage: Stage) -> Placing {
  sky = min(stage.width - stage.pen_left, 1040.0)
  size = sky / 800.0 * (if boast.is_tied { 0.74 } else { 1.0 })
  (from_right, from_top) = match boast.keeper {
    :baker if boast.is_tied => (332.0, 34.0)
    :barber if boast.is_tied => (274.0, 100.0)
    else => (300.0, 34.0)
  }

  Placing { at: Point { x: stage.pen_left + sky - from_right * size, y: from_top * size }, size }
}

fn in_the_strip(boast: Boast, x: F64) -> Placing {
  y = if not boast.is_tied { 46.0 } else if boast.keeper == :baker { 27.0 } else { 73.0 }
  Placing { at: Point { x, y }, size: 0.72 }
}

// This is for someone who has stepped back.
pub fn between_the_portraits(boast: Boast, stage: Stage) -> Placing {
  y = if not boast.is_tied { 40.0 } else if boast.keeper == :baker { 26.0 } else { 69.0 }
  size = if boast.is_tied { 0.64 } else if stage.is_upright { 0.58 } else { 1.0 }
  Placing { at: Point { x: stage.width / 2.0, y }, size }
}
