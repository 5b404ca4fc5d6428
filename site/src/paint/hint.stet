// The words beside the fence's knob. They're painted before the sheep, so they can't cover one.
import browser
import ../rules/motion { Point }
import ../scene/flying { Placing, knob_of }
import ../scene/shot { Shot }
import ./alphabet { width_of }
import ./brush { Brush }
import ./colors { gold, ink }
import ./lettering { Inks, script, write }
import ./stamps { centered, stamp }

const words = "Drag the fence"
const half_length = width_of(words) / 2.0 + 28.0

// They scroll away with the top of the pen, and stay outside it if there's room.
fn placing_of_hint(shot: Shot) -> Placing {
  // The knob doesn't shrink much with the picture, and neither do they.
  pixel = 1.0 / min(shot.stage.scale, 1.0)
  (knob, size) = (knob_of(shot), max(0.5, 0.42 * pixel))
  (half, clearance) = (half_length * size, 26.0 * pixel)
  side = if knob.x + clearance + 2.0 * half < shot.stage.width { 1.0 } else { -1.0 }
  Placing { at: Point { x: knob.x + side * (clearance + half), y: shot.lane_y + 16.0 }, size }
}

pub fn paint_hint(brush: Brush, shot: Shot) {
  placing = placing_of_hint(shot)
  size = placing.size
  brush.at(placing.at.x, placing.at.y, () => {
    stamp(brush, "hint at {size}", centered(2.0 * half_length * size, 60.0 * size), it => {
      it.context.scale(size, size)
      it.line("#1a142bdd", 56.0, "M{29.0 - half_length} 0 H{half_length - 29.0}")
      it.at(-3.0, 13.0, () => write(it, words, script, Inks {
        face: gold,
        streak: gold,
        shadow: ink,
      }))
    })
  })
}
