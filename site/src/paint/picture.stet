// Paints a whole frame, from the back to the front.
import browser
import ../rules/counts { Keeper }
import ../rules/night { Night }
import ../scene/boasts { Ribbon }
import ../scene/flying { placing_of }
import ../scene/in_view { figures_in_view }
import ../scene/poses { pose_of }
import ../scene/shot { Shot }
import ../scene/stage { Stage }
import ./bedrooms { paint_bedroom, paint_slap }
import ./brush { Brush }
import ./fences { paint_fences, paint_gate }
import ./hint { paint_hint }
import ./ribbons { paint_ribbon }
import ./sheep { paint_sheep }
import ./shops { paint_shops }
import ./sky { paint_lane, paint_sky }

pub fn paint_picture(
  canvas: HTMLCanvasElement,
  night: Night,
  shot: Shot,
  ribbons: [Ribbon],
  has_hint: Bool,
) {
  brush = brush_for(canvas, shot.stage) else return
  paint_sky(brush, night, shot.backdrop())
  poses = Keeper.all.map(keeper => (keeper, pose_of(night, ribbons, keeper)))
  paint_shops(brush, shot)
  for (keeper, pose) in poses { paint_bedroom(brush, shot, keeper, pose, night.seconds()) }

  paint_fences(brush, shot)
  paint_lane(brush, shot)
  paint_gate(brush, shot)
  if has_hint { paint_hint(brush, shot) }
  if shot.is_at_top() { paint_ribbons(brush, shot, ribbons) }
  for figure in figures_in_view(night, shot) { paint_sheep(brush, figure) }
  for (keeper, pose) in poses { paint_slap(brush, shot, keeper, pose) }

  // Sheep leap in front of the ribbons, but the heap mustn't bury them.
  if not shot.is_at_top() { paint_ribbons(brush, shot, ribbons) }
}

fn paint_ribbons(brush: Brush, shot: Shot, ribbons: [Ribbon]) {
  for ribbon in ribbons { paint_ribbon(brush, ribbon, placing_of(ribbon.boast, shot)) }
}

// Gives the canvas as many pixels as it covers on the screen, and a brush that works in units.
pub fn brush_for(canvas: HTMLCanvasElement, stage: Stage) -> Brush? {
  density = stage.scale * window.device_pixel_ratio
  (across, down) = ((stage.width * density).round(), (stage.height * density).round())
  if F64(canvas.width) != across { canvas.width = across }
  if F64(canvas.height) != down { canvas.height = down }
  context = try canvas.get_context("2d", alpha: false)
  context.set_transform(density, 0, 0, density, 0, 0)
  Brush { context, density }
}
