// The pen's two fences, which grow with the heap, and the gate that the sheep jump.
import browser
import ../scene/fences { Fences }
import ../scene/shot { Shot }
import ./brush { Brush, rectangle }
import ./colors { cream, dark_wood, ink, wood }
import ./stamps { Bounds, centered, stamp }

const panel_height = 120.0

pub fn paint_fences(brush: Brush, shot: Shot) {
  Fences { left_x, right_x, top, bottom } = Fences(shot)
  for x in [left_x, right_x] {
    stack(brush, shot, x, top, bottom, panel_height, () => {
      stamp(brush, "fence", centered(32.0, panel_height + 2.0), paint_panel)
    })
  }
}

// Builds a tower from `bottom` up to `top` by repeating a piece, of which only those in view are
// painted. The pieces keep still on the ground, so they slide by as the view rises.
pub fn stack(
  brush: Brush,
  shot: Shot,
  x: F64,
  top: F64,
  bottom: F64,
  step: F64,
  paint_piece: fn(),
) {
  brush.at(x, 0.0, () => {
    brush.clip(rectangle(-100.0, top, 200.0, max(bottom - top, 0.0)))
    var y = bottom - step * (max(bottom - shot.stage.height, 0.0) / step).floor()
    while y > max(top, 0.0) {
      brush.at(0.0, y - step / 2.0, paint_piece)
      y -= step
    }
  })
}

fn paint_panel(brush: Brush) {
  brush.rod(dark_wood, 4.0, "M-8-60 L8-40 L-8-20 L8 0 L-8 20 L8 40 L-8 60")
  brush.rod(wood, 5.5, "M-9-70 V70 M9-70 V70")
  brush.line("#dcae78", 1.3, "M-10-52 V-12 M-10 8 V40 M8-34 V-6 M8 18 V56")
  for nail in 0..6 {
    brush.dot(ink, if nail % 2 == 0 { -9.0 } else { 9.0 }, F64(nail) * 20.0 - 58.0, 1.1)
  }
}

pub fn paint_gate(brush: Brush, shot: Shot) {
  bounds = Bounds { left: -34.0, top: -56.0, width: 68.0, height: 72.0 }
  brush.at(shot.stage.line_x(0) + 60.0, shot.lane_y, () => {
    stamp(brush, "gate", bounds, it => {
      it.shape("#cdbfae", "M-27-26 L27-18 V-11 L-27-19 Z M-27-8 L27 0 V7 L-27-1 Z")
      for x in [-19.0, -6.0, 7.0, 20.0] {
        it.at(x, 0.15 * x, () => it.shape(cream, "M-4 9 V-32 L0-39 L4-32 V9 Z"))
      }
    })
  })
}
