// Paints a frame for a visitor who has stepped back.
import browser
import ../rules/counts { Keeper }
import ../rules/night { Night }
import ../scene/boasts { Ribbon }
import ../scene/flying { between_the_portraits, ribbon_strip }
import ../scene/hanging { Hanging }
import ../scene/overview { Overview, portrait_at }
import ../scene/poses { pose_of }
import ../scene/stage { Stage }
import ./bedrooms { paint_portrait }
import ./brush { Brush, rectangle }
import ./colors { gold, ink, wood }
import ./miniatures { paint_miniatures }
import ./picture { brush_for }
import ./ribbons { paint_ribbon }
import ./sky { paint_sky }

pub fn paint_overview(canvas: HTMLCanvasElement, night: Night, stage: Stage, ribbons: [Ribbon]) {
  brush = brush_for(canvas, stage) else return
  whole = Overview(stage, night)
  paint_sky(brush, night, stage.backdrop())
  for layer in whole.layers {
    brush.at(0.0, 0.0, () => {
      brush.fade(layer.share)
      paint_boards(brush, layer.hanging)
    })
  }

  paint_miniatures(brush, whole.figures(night), whole.goal.sheep_width(), stage.scale)
  paint_keepers(brush, night, stage, ribbons)
}

fn paint_keepers(brush: Brush, night: Night, stage: Stage, ribbons: [Ribbon]) {
  brush.at(0.0, 0.0, () => {
    // Not even the tail of a falling ribbon may reach the boards.
    brush.clip(rectangle(0.0, 0.0, stage.width, ribbon_strip - 1.0))
    for ribbon in ribbons {
      paint_ribbon(brush, ribbon, between_the_portraits(ribbon.boast, stage), drop: 45.0)
    }
  })

  for keeper in Keeper.all {
    (at, pose) = (portrait_at(keeper, stage), pose_of(night, ribbons, keeper))
    brush.at(at.x, at.y, () => paint_portrait(brush, keeper, pose, night.seconds()))
  }
}

pub fn paint_boards(brush: Brush, hung: Hanging) {
  for frame in hung.frames() {
    brush.block("#3a2f57", frame.left, frame.top, frame.width, frame.height)
    for (color, depth, thickness) in [(ink, 7.0, 14.0), (wood, 7.0, 10.0), (gold, 12.5, 3.0)] {
      inset = depth * hung.scale
      (across, down) = (frame.width - 2.0 * inset, frame.height - 2.0 * inset)
      outline = rectangle(frame.left + inset, frame.top + inset, across, down)
      brush.line(color, thickness * hung.scale, outline)
    }
  }
}
