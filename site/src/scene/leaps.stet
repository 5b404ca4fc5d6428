// The path of a sheep from the end of the line to its place in the heap.
//
// The numbers here come from a search, and no formula gives them. They have little to spare, so
// choose them again if you move the line, the pen or the ribbons, or change the size of a sheep.
// Run `stet test --optimized site/src/scene/leaps.tests`, and go by the rule that fails:
//
// - A sheep goes through a fence. Bring its swoop's x toward the pen, or raise its swoop. If that
//   only happens far above a low heap on an upright stage, make it hurry sooner or harder.
// - A sheep touches a ribbon's letter. Lower its spring and its swoop, or move them away from the
//   ribbons.
// - Too many numbers are hidden. Move the arcs apart, since neighbors take different ones.
//
// Where a failure lists sheep, their numbers modulo the number of arcs say which arc is at fault.
// The rules pull against each other, so change one number by 10 at a time. When they all hold, run
// paths.tests and paint/ribbons.tests too, and try more visits with `--for 5m` in place of
// `--optimized`.
import ../rules/motion { Point, mix }
import ../rules/pen { Number }
import ./shot { Shot }

// A leap is pulled toward its spring and then toward its swoop, without reaching either. They're
// measured from the take-off, to the right and down.
data Pulls { spring: Point, swoop: Point }

// An arc has one form for a narrow pen, and one for a wide pen.
data Arc { narrow: Pulls, wide: Pulls }

// Sheep take turns at these. Each changes form as the right fence goes from `narrow_at` to
// `wide_at`, which are measured from the take-off too.
data Arcs { in_turn: List<Arc>, narrow_at: F64, wide_at: F64 }

const arcs_beside_the_shops = Arcs {
  in_turn: [long_lob, low_hop, steep_lob],
  narrow_at: 220.0,
  wide_at: 510.0,
}

const long_lob = Arc {
  narrow: Pulls { spring: Point { x: 10.0, y: -240.0 }, swoop: Point { x: 330.0, y: -150.0 } },
  wide: Pulls { spring: Point { x: 20.0, y: -370.0 }, swoop: Point { x: 650.0, y: 110.0 } },
}

const low_hop = Arc {
  narrow: Pulls { spring: Point { x: 150.0, y: -250.0 }, swoop: Point { x: 120.0, y: 200.0 } },
  wide: Pulls { spring: Point { x: 150.0, y: -210.0 }, swoop: Point { x: 310.0, y: 60.0 } },
}

const steep_lob = Arc {
  narrow: Pulls { spring: Point { x: 20.0, y: -430.0 }, swoop: Point { x: 330.0, y: 250.0 } },
  wide: Pulls { spring: Point { x: 70.0, y: -370.0 }, swoop: Point { x: 660.0, y: 140.0 } },
}

// On an upright screen the pen is under the line, so a sheep has to double back.
const arcs_in_front_of_the_shops = Arcs {
  in_turn: [out_and_back, far_back, up_and_back, low_dive],
  narrow_at: -360.0,
  wide_at: -60.0,
}

const out_and_back = Arc {
  narrow: Pulls { spring: Point { x: 280.0, y: -120.0 }, swoop: Point { x: -390.0, y: -170.0 } },
  wide: Pulls { spring: Point { x: 320.0, y: -100.0 }, swoop: Point { x: -330.0, y: -200.0 } },
}

const far_back = Arc {
  narrow: Pulls { spring: Point { x: -480.0, y: -180.0 }, swoop: Point { x: -390.0, y: -240.0 } },
  wide: Pulls { spring: Point { x: -310.0, y: -310.0 }, swoop: Point { x: -400.0, y: -120.0 } },
}

const up_and_back = Arc {
  narrow: Pulls { spring: Point { x: -190.0, y: -150.0 }, swoop: Point { x: -310.0, y: -240.0 } },
  wide: Pulls { spring: Point { x: 110.0, y: -280.0 }, swoop: Point { x: -380.0, y: -110.0 } },
}

const low_dive = Arc {
  narrow: Pulls { spring: Point { x: -330.0, y: -100.0 }, swoop: Point { x: -430.0, y: 70.0 } },
  wide: Pulls { spring: Point { x: -240.0, y: -140.0 }, swoop: Point { x: -40.0, y: 120.0 } },
}

// The longer its drop, the sooner a sheep is level with the fences' tops. One that doubles back
// has to be over the pen by then, so beyond this drop it hurries across.
const unhurried_drop = 150.0

// With this much more to drop, it sets off across twice as fast.
const drop_for_double_haste = 380.0

// Where a sheep is when it's `share` of the way through its leap to `goal`.
pub fn point_of_leap(shot: Shot, number: Number, goal: Point, share: F64) -> Point {
  (x, y) = (shot.stage.line_x(0), shot.walking_y())
  Pulls { spring, swoop } = pulls_on(number, shot)
  haste = if shot.stage.is_upright { haste_for(goal.y - y) } else { 1.0 }
  share_across = 1.0 - (1.0 - share).pow(haste)
  Point {
    x: bezier(x, x + spring.x, x + swoop.x, goal.x, share_across),
    y: bezier(y, y + spring.y, y + swoop.y, goal.y, share),
  }
}

fn pulls_on(number: Number, shot: Shot) -> Pulls {
  arcs = if shot.stage.is_upright { arcs_in_front_of_the_shops } else { arcs_beside_the_shops }
  Arc { narrow, wide } = arcs.in_turn[number % arcs.in_turn.size]
  room = shot.fence_x - shot.stage.line_x(0)
  share = ((room - arcs.narrow_at) / (arcs.wide_at - arcs.narrow_at)).clamp(0.0, 1.0)
  Pulls {
    spring: narrow.spring.toward(wide.spring, share),
    swoop: narrow.swoop.toward(wide.swoop, share),
  }
}

fn haste_for(drop: F64) -> F64 {
  1.0 + max(drop - unhurried_drop, 0.0) / drop_for_double_haste
}

fn bezier(from: F64, first_pull: F64, second_pull: F64, to: F64, share: F64) -> F64 {
  middle = mix(first_pull, second_pull, share)
  early = mix(mix(from, first_pull, share), middle, share)
  late = mix(middle, mix(second_pull, to, share), share)
  mix(early, late, share)
}
