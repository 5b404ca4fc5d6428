// Each keeper sits up in bed at an attic window, and reaches down to the sheep with a brush.
// The origin is on the cloud, under the middle of the window.
import browser
import ../rules/counts { Keeper }
import ../rules/motion { ease_out, mix, quirk }
import ../scene/poses { Pose }
import ../scene/shot { Shot }
import ./brush { Brush, circle, rectangle }
import ./colors { cream, dark_wood, gold, ink, lamplight, paint_of, shade_of, wall_of, wood }
import ./keepers { paint_head, skin_of }
import ./lettering { Inks, numerals, script, write }
import ./stamps { Bounds, centered, stamp }

const house = Bounds { left: -106.0, top: -232.0, width: 212.0, height: 246.0 }

pub fn paint_bedroom(brush: Brush, shot: Shot, keeper: Keeper, pose: Pose, seconds: F64) {
  is_lit = pose.attitude != :asleep
  brush.at(shot.stage.shop_x(keeper), shot.lane_y, () => {
    stamp(brush, "{keeper.name}'s attic {is_lit}", house, it => paint_attic(it, keeper, is_lit))
    brush.at(-14.0, -116.0, () => paint_tilted_head(brush, keeper, pose, seconds))
    if is_lit { paint_tally(brush, keeper, pose) } else { paint_snores(brush, seconds) }
  })
}

// Just a keeper's face, in a round window that's 100 across. The origin is at its middle.
pub fn paint_portrait(brush: Brush, keeper: Keeper, pose: Pose, seconds: F64) {
  is_lit = pose.attitude != :asleep
  brush.dot(if is_lit { lamplight } else { "#6f64a8" }, 0.0, 0.0, 46.0)
  brush.rod(paint_of(keeper), 5.0, circle(0.0, 0.0, 46.0))
  brush.at(0.0, 10.0, scale: 0.88, () => paint_tilted_head(brush, keeper, pose, seconds))
  if not is_lit {
    brush.at(18.0, 70.0, scale: 0.55, () => paint_snores(brush, seconds))
  }
}

fn paint_tilted_head(brush: Brush, keeper: Keeper, pose: Pose, seconds: F64) {
  brush.context.rotate(head_tilt(pose, seconds))
  stamp(brush, "{keeper.name} {pose.attitude.name}", centered(130.0, 140.0), it => {
    paint_head(it, keeper, pose.attitude)
  })
}

fn head_tilt(pose: Pose, seconds: F64) -> F64 {
  match pose.attitude {
    :counting | :sulking => 0.14 * pose.swing
    :gloating => 0.1 * (5.0 * seconds).sin() - 0.05
    :aghast => 0.06 * (30.0 * seconds).sin()
    :asleep => 0.03 * (1.5 * seconds).sin() - 0.3
  }
}

fn paint_attic(brush: Brush, keeper: Keeper, is_lit: Bool) {
  opening = "M-78-62 V-142 C-78-204 78-204 78-142 V-62 Z"
  brush.shape(wall_of(keeper), "M-92 10 V-168 Q-60-208 0-222 Q60-208 92-168 V10 Z")
  brush.block("#221a3366", -92.0, -62.0, 184.0, 72.0)
  brush.rod(shade_of(keeper), 10.0, "M-95-164 Q-60-208 0-222 Q60-208 95-164")
  brush.rod(cream, 7.0, opening)
  brush.shape(if is_lit { lamplight } else { "#6f64a8" }, opening)
  paint_bed(brush, keeper)
}

fn paint_bed(brush: Brush, keeper: Keeper) {
  brush.shape(dark_wood, "M-68-64 V-130 Q-14-176 40-130 V-64 Z")
  brush.shape(gold, circle(-67.0, -135.0, 5.0) + circle(39.0, -135.0, 5.0))
  brush.shape("#e6def0", "M-62-128 Q-14-138 34-128 Q28-104 35-76 H-63 Q-56-104-62-128 Z")
  brush.shape(cream, "M-52-64 C-52-106 24-106 24-64 Z")
  brush.line(
    paint_of(keeper),
    3.5,
    "M-39-86 V-66 M-26-91 V-66 M-14-92 V-66 M-2-91 V-66 M11-86 V-66",
  )

  // The quilt hangs over the sill.
  for patch in 0..8 {
    color = if patch % 2 == 0 { paint_of(keeper) } else { shade_of(keeper) }
    brush.shape(color, "M{patch * 21 - 84}-72 q10-4 21 0 v10 a10.5 7 0 0 1-21 0 Z")
  }

  brush.shape("#c9cfdc", rectangle(50.0, -94.0, 22.0, 20.0))
  brush.line(paint_of(keeper), 4.5, "M52-93 H70 M56-93 v10 M65-93 v5")
}

fn paint_tally(brush: Brush, keeper: Keeper, pose: Pose) {
  brush.at(58.0, -192.0, scale: 0.8 + 0.2 * pose.swing, () => {
    stamp(brush, "{keeper.name} says {pose.tally}", centered(80.0, 90.0), it => {
      it.shape(cream, circle(0.0, 0.0, 27.0) + "M-6 24 L-32 40 L-21 13 Z")
      inks = Inks { face: paint_of(keeper), streak: shade_of(keeper), shadow: "#d9c8b4" }
      it.at(-2.0, 13.0, scale: 0.85, () => write(it, "{pose.tally}", numerals, inks))
    })
  })
}

fn paint_snores(brush: Brush, seconds: F64) {
  for snore in 0..3 {
    drift = (seconds / 3.0 + F64(snore) / 3.0).floor_mod(1.0)
    brush.at(
      mix(20.0, 76.0, drift),
      mix(-126.0, -204.0, drift),
      scale: mix(0.5, 1.3, drift),
      () => {
        brush.fade(3.0 * (1.0 - drift))
        stamp(brush, "snore", centered(40.0, 56.0), it => {
          write(it, "z", script, Inks { face: cream, streak: cream, shadow: ink })
        })
      },
    )
  }
}

// This is painted after the sheep, so that the brush lands on top of them.
pub fn paint_slap(brush: Brush, shot: Shot, keeper: Keeper, pose: Pose) {
  angle = if pose.attitude == :asleep { 1.25 } else { mix(-0.8, 1.75, ease_out(pose.swing)) }
  brush.at(shot.stage.shop_x(keeper), shot.lane_y, () => {
    brush.at(15.0, -86.0, turn: angle, () => {
      stamp(brush, "{keeper.name}'s arm", centered(150.0, 36.0), it => paint_arm(it, keeper))
    })

    if pose.splash is some(flight) { paint_drops(brush, keeper, flight) }
  })
}

fn paint_arm(brush: Brush, keeper: Keeper) {
  brush.rod(cream, 13.0, "M0 0 H18")
  brush.line(paint_of(keeper), 3.5, "M4-5 V5 M13-5 V5")
  brush.rod(wood, 5.0, "M26 0 H42")
  brush.shape(skin_of(keeper), circle(26.0, 0.0, 7.5))
  brush.shape(paint_of(keeper), "M46-9 Q58-14 68-11 L63-5 L70-1 L63 3 L67 10 Q57 13 46 9 Z")
  brush.shape("#c9cfdc", rectangle(40.0, -9.0, 6.0, 18.0))
}

fn paint_drops(brush: Brush, keeper: Keeper, flight: F64) {
  for drop in 0..10 {
    angle = mix(-3.3, 0.2, F64(drop) / 9.0)
    reach = mix(34.0, 64.0, quirk(drop, 1)) * ease_out(flight)
    y = reach * angle.sin() + 34.0 * flight * flight - 32.0
    brush.dot(
      paint_of(keeper),
      reach * angle.cos(),
      y,
      mix(3.5, 7.0, quirk(drop, 2)) * (1.0 - flight),
    )
  }
}
