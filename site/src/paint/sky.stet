// The sky, the distant town and the ground. The sky pales toward dawn as the flock runs out.
import browser
import ../rules/motion { mix, quirk }
import ../rules/night { Night }
import ../rules/pen { flock_size }
import ../scene/backdrop { Backdrop }
import ../scene/shot { Shot }
import ./brush { Brush, circle, rectangle }
import ./colors { cream, lamplight }
import ./stamps { Bounds, centered, stamp }

const town_width = 640.0

pub fn paint_sky(brush: Brush, night: Night, backdrop: Backdrop) {
  lateness = F64(night.heap.sheep.size) / F64(flock_size)
  dawn = lateness.powi(4)
  seconds = night.seconds()
  paint_air(brush, backdrop, dawn)
  paint_stars(brush, backdrop, seconds, 1.0 - 0.8 * dawn)
  brush.at(backdrop.width - 112.0, backdrop.moon_ceiling + mix(90.0, 260.0, lateness), () => {
    stamp(brush, "moon", centered(220.0, 220.0), paint_moon)
  })

  paint_wisps(brush, backdrop, seconds)

  // The town is far away, so it sinks more slowly than the ground does.
  town_y = backdrop.floor_y() + 0.12 * backdrop.altitude()
  tile(brush, backdrop, town_y, "town", -200.0, paint_town)
  tile(brush, backdrop, backdrop.ground_y + 36.0, "ground", -44.0, paint_ground)
}

fn paint_air(brush: Brush, backdrop: Backdrop, dawn: F64) {
  air = brush.context.create_linear_gradient(0, 0, 0, backdrop.height)
  air.add_color_stop(0, blend([16.0, 17.0, 52.0], [70.0, 84.0, 156.0], dawn))
  air.add_color_stop(1, blend([66.0, 48.0, 108.0], [255.0, 176.0, 140.0], dawn))
  brush.context.fill_style = air
  brush.context.fill_rect(0, 0, backdrop.width + 1.0, backdrop.height + 1.0)
}

fn blend(from: [F64], to: [F64], share: F64) -> Text {
  "rgb({mix(from[0], to[0], share)} {mix(from[1], to[1], share)} {mix(from[2], to[2], share)})"
}

fn paint_stars(brush: Brush, backdrop: Backdrop, seconds: F64, brightness: F64) {
  for star in 0..70 {
    x = quirk(star, 1) * backdrop.width
    y = (quirk(star, 2) * backdrop.height + 0.05 * backdrop.altitude()).floor_mod(backdrop.height)
    brush.at(x, y, scale: mix(0.2, 0.7, quirk(star, 3).powi(3)), () => {
      brush.fade(brightness * (0.65 + 0.35 * (1.3 * seconds + F64(star)).sin()))
      paint_sparkle(brush)
    })
  }
}

pub fn paint_sparkle(brush: Brush) {
  stamp(brush, "sparkle", centered(22.0, 22.0), it => {
    it.fill("#fffbe8", "M0-10 Q1-1 10 0 Q1 1 0 10 Q-1 1-10 0 Q-1-1 0-10")
  })
}

// The moon is the only one here who's getting any sleep.
fn paint_moon(brush: Brush) {
  for radius in [108.0, 86.0, 66.0] { brush.dot("#fff5de0b", 0.0, 0.0, radius) }
  brush.dot("#e9d7ae", 0.0, 0.0, 48.0)
  brush.dot(cream, -3.0, -2.0, 44.0)
  brush.fill(
    "#efe0bc",
    circle(20.0, -25.0, 7.0) + circle(-14.0, -31.0, 4.0) + circle(31.0, -8.0, 3.0),
  )
  brush.fill("#f9cdb8", circle(-28.0, 11.0, 7.0) + circle(19.0, 13.0, 7.0))
  brush.line("#8f7660", 2.4, "M-28-4 Q-20 4-12-3 M3-2 Q11 5 19-2")
  brush.oval("#8f7660", -5.0, 20.0, 3.5, 4.5)
}

fn paint_wisps(brush: Brush, backdrop: Backdrop, seconds: F64) {
  (across, down) = (backdrop.width + 400.0, backdrop.height + 160.0)
  for wisp in 0..5 {
    x = (quirk(wisp, 4) * across + seconds * mix(3.0, 8.0, quirk(wisp, 5))).floor_mod(across)
    y = (F64(wisp) / 5.0 * down + 0.35 * backdrop.altitude()).floor_mod(down)
    brush.at(x - 200.0, y - 80.0, () => {
      stamp(brush, "wisp", centered(260.0, 100.0), it => {
        it.fill(
          "#c9bdff14",
          "M-110 24 a16 16 0 0 1 10-30 a30 30 0 0 1 50-14 a42 42 0 0 1 78 2 a28 28 0 0 1 46 14 C120-14 130 24 100 24 Z",
        )
      })
    })
  }
}

// Repeats a picture across the backdrop. It stands on `y`, and reaches up to `top` from there.
fn tile(brush: Brush, backdrop: Backdrop, y: F64, name: Str, top: F64, paint: fn(Brush)) {
  bounds = Bounds { left: -1.0, top, width: town_width + 2.0, height: -top }
  for repeat in 0..(backdrop.width / town_width).ceil().to_int_clamped(0, 20) {
    brush.at(F64(repeat) * town_width, y, () => stamp(brush, name, bounds, paint))
  }
}

fn paint_town(brush: Brush) {
  brush.fill("#33285e", "M-1 0 V-130 C120-130 140-185 270-175 S480-130 641-130 V0 Z")
  for house in 0..10 {
    (x, eaves) = (F64(house) * 64.0, mix(-55.0, -120.0, quirk(house, 6)))
    brush.fill("#221b48", "M{x - 1.0} 0 V{eaves} l33-30 l33 30 V0 Z")
    brush.block("#221b48", x + 44.0, eaves - 32.0, 9.0, 30.0)
    for pane in 0..4 {
      color = if quirk(house, pane + 7) < 0.14 { lamplight } else { "#342a62" }
      brush.block(
        color,
        x + 16.0 + F64(pane % 2) * 23.0,
        eaves + 6.0 + F64(pane / 2) * 24.0,
        9.0,
        13.0,
      )
    }
  }
}

fn paint_ground(brush: Brush) {
  brush.shape("#3a3155", rectangle(-9.0, -41.0, town_width + 18.0, 50.0))
  for cobble in 0..63 {
    row = F64(cobble / 21)
    color = if quirk(cobble % 21 % 20, cobble / 21) < 0.5 { "#4d4370" } else { "#584d7c" }
    brush.oval(
      color,
      F64(cobble % 21) * 32.0 - 16.0 * row.floor_mod(2.0),
      row * 12.0 - 33.0,
      14.5,
      5.0,
    )
  }
}

// The cloud that the line of sheep trots along.
pub fn paint_lane(brush: Brush, shot: Shot) {
  var x = shot.stage.line_x(0) + 36.0
  while x > -80.0 {
    brush.at(x, shot.lane_y + 14.0, () => stamp(brush, "lane", centered(150.0, 70.0), paint_cloud))
    x -= 104.0
  }
}

fn paint_cloud(brush: Brush) {
  for (color, y, size) in [("#6f64a8", 7.0, 1.0), ("#a89fd8", 0.0, 0.9), ("#d3cdf2", -6.0, 0.7)] {
    for puff in 0..6 {
      brush.dot(color, F64(puff) * 19.0 - 47.0, y, size * mix(15.0, 23.0, quirk(puff, 9)))
    }
  }
}
