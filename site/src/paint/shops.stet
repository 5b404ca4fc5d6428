// The two shops. So that the keepers can still reach the sheep as the heap grows, one bedroom rises
// on a stack of loaves and the other on a barber's pole.
import browser
import ../rules/counts { Keeper }
import ../scene/shot { Shot }
import ./brush { Brush, circle, rectangle }
import ./colors { blue, cream, gold, ink, lamplight, paint_of, red, shade_of, wall_of }
import ./fences { stack }
import ./lettering { Inks, script, write }
import ./stamps { Bounds, centered, stamp }

const shop_height = 250.0
const crust = "#d9933f"

pub fn paint_shops(brush: Brush, shot: Shot) {
  for keeper in Keeper.all { paint_shop(brush, shot, keeper) }

  // Where the pen is in front of the shops, they're dimmed so that its pattern stands out.
  if shot.stage.is_upright {
    brush.block("#15123a73", 0.0, 0.0, shot.stage.width, shot.stage.height)
  }
}

fn paint_shop(brush: Brush, shot: Shot, keeper: Keeper) {
  x = shot.stage.shop_x(keeper)
  stack(brush, shot, x, shot.lane_y, shot.ground_y - shop_height + 6.0, 120.0, () => {
    match keeper {
      :baker => stamp(brush, "loaves", centered(170.0, 140.0), paint_loaves)
      :barber => stamp(brush, "pole", centered(70.0, 122.0), paint_pole)
    }
  })

  bounds = Bounds { left: -106.0, top: -260.0, width: 212.0, height: 266.0 }
  brush.at(
    x,
    shot.ground_y,
    () => stamp(brush, "{keeper.name}'s shop", bounds, it => paint_front(it, keeper)),
  )
}

fn paint_loaves(brush: Brush) {
  for (x, y, turn, scale) in [
    (4.0, 40.0, 0.04, 1.1), (-7.0, 0.0, -0.06, 0.95), (5.0, -40.0, 0.03, 1.02),
  ] {
    brush.at(x, y, scale: scale, turn: turn, () => paint_loaf(brush))
  }
}

fn paint_loaf(brush: Brush) {
  brush.shape("#a9642c", "M-46 20 C-78 20-70-23-10-23 H10 C70-23 78 20 46 20 Z")
  brush.fill(crust, "M-46 11 C-76 11-62-22-10-22 H10 C62-22 76 11 46 11 Z")
  brush.line("#fbdca2", 5.0, "M-36 0 q4-9 13-13 M-7 1 q4-10 13-15 M22 1 q4-9 12-12")
}

fn paint_pole(brush: Brush) {
  outline = rectangle(-28.0, -70.0, 56.0, 140.0)
  brush.shape(cream, outline)
  brush.clip(outline)
  for band in -3..4 {
    brush.line(if band % 2 == 0 { blue } else { red }, 13.0, "M-40 {band * 30 + 20} l80-44")
  }

  brush.block("#ffffff55", -19.0, -70.0, 8.0, 140.0)
  brush.block("#221a3340", 13.0, -70.0, 15.0, 140.0)
}

// The origin is on the pavement, at the middle of the shop.
fn paint_front(brush: Brush, keeper: Keeper) {
  brush.shape(wall_of(keeper), rectangle(-94.0, -shop_height, 188.0, shop_height))
  brush.shape(cream, rectangle(-99.0, -shop_height - 2.0, 198.0, 9.0))
  brush.shape(shade_of(keeper), rectangle(-94.0, -30.0, 188.0, 30.0))
  paint_fascia(brush, keeper)
  paint_door(brush, keeper)
  brush.shape(lamplight, rectangle(-82.0, -150.0, 104.0, 108.0))
  match keeper {
    :baker => paint_bread_shelves(brush)
    :barber => paint_scissors_and_comb(brush)
  }

  paint_awning(brush, keeper)
}

fn paint_fascia(brush: Brush, keeper: Keeper) {
  name = match keeper {
    :baker => "Bakery"
    :barber => "Barber"
  }

  brush.shape(shade_of(keeper), rectangle(-86.0, -234.0, 172.0, 56.0))
  brush.line(gold, 1.2, rectangle(-82.0, -230.0, 164.0, 48.0))
  brush.at(-3.0, -195.0, scale: 0.9, () => write(brush, name, script, Inks {
    face: gold,
    streak: cream,
    shadow: ink,
  }))
}

fn paint_door(brush: Brush, keeper: Keeper) {
  brush.shape(paint_of(keeper), rectangle(34.0, -150.0, 50.0, 150.0))
  brush.shape("#3b3162", rectangle(43.0, -122.0, 32.0, 48.0))
  brush.line(shade_of(keeper), 2.0, rectangle(43.0, -50.0, 32.0, 38.0))
  brush.shape(gold, circle(41.0, -62.0, 2.5))
}

fn paint_awning(brush: Brush, keeper: Keeper) {
  for stripe in 0..9 {
    color = if stripe % 2 == 0 { paint_of(keeper) } else { cream }
    (top, hem) = (stripe * 20 - 90, stripe * 22 - 99)
    brush.shape(color, "M{top}-170 h20 L{hem + 22}-140 a11 10 0 0 1-22 0 Z")
  }
}

fn paint_bread_shelves(brush: Brush) {
  for y in [-88.0, -50.0] {
    for x in [-55.0, -5.0] { brush.at(x, y - 10.0, scale: 0.36, () => paint_loaf(brush)) }
    brush.at(-30.0, y - 23.0, scale: 0.33, () => paint_loaf(brush))
    brush.rod(colors.wood, 3.0, "M-80 {y} h100")
  }
}

fn paint_scissors_and_comb(brush: Brush) {
  brush.shape("#e8edf5", "M-58-72 L-34-120 Q-37-92-54-70 Z M-42-72 L-66-120 Q-63-92-46-70 Z")
  brush.rod(blue, 2.5, circle(-61.0, -63.0, 8.0) + circle(-39.0, -63.0, 8.0))
  brush.line(ink, 6.0, "M4-117 V-56")
  for tooth in 0..13 { brush.line(ink, 2.2, "M4 {tooth * 5 - 117} h-16") }
}
