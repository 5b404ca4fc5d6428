// The words beside the fence's knob. They're painted before the sheep, so they can't cover one.
import browser
import ../scene/fences { placing_of_hint }
import ../scene/shot { Shot }
import ./alphabet { width_of }
import ./brush { Brush }
import ./colors { gold, ink }
import ./lettering { Inks, script, write }
import ./stamps { centered, stamp }

const words = "Drag the fence"
const half_length = width_of(words) / 2.0 + 28.0

pub fn paint_hint(brush: Brush, shot: Shot) {
  placing = placing_of_hint(shot, half_length)
  size = placing.size
  brush.at(placing.at.x, placing.at.y, () => {
    stamp(brush, "hint at {size}", centered(2.0 * half_length * size, 60.0 * size), it => {
      it.context.scale(size, size)
      it.line("#1a142bdd", 56.0, "M{29.0 - half_length} 0 H{half_length - 29.0}")
      it.at(-3.0, 13.0, () => write(it, words, script, Inks {
        face: gold,
        streak: gold,
        shadow: ink,
      }))
    })
  })
}
