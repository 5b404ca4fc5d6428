// The sheep's expressions. The origin is at the middle of the face.
import browser
import ../scene/figures { Mood }
import ./brush { Brush, circle }
import ./colors { cream, ink }

const hide = "#43364f"
const pink = "#f29aa6"

pub fn paint_face(brush: Brush, mood: Mood) {
  if mood is :squashed | :dizzy { brush.context.scale(1.08, 0.86) }
  ear_y = if mood is :startled | :gleeful { -19.0 } else { -1.0 }
  for side in [-1.0, 1.0] {
    brush.shape(
      hide,
      "M{10.0 * side}-11 Q{22.0 * side}-16 {26.0 * side} {ear_y} Q{19.0 * side} 0 {10.0 * side}-4 Z",
    )
  }

  brush.shape(hide, "M-14-6 C-15-20 15-20 14-6 C14 8 10 18 0 18 C-10 18-14 8-14-6 Z")
  brush.shape(cream, circle(-7.0, -16.0, 5.0) + circle(0.0, -18.5, 6.0) + circle(7.0, -16.0, 5.0))
  paint_eyes(brush, mood)
  paint_mouth(brush, mood)
  brush.fill(pink, "M-3.5 5.5 H3.5 L0 9.5 Z")
}

fn paint_eyes(brush: Brush, mood: Mood) {
  match mood {
    :calm => open_eyes(brush, 5.2, 2.6, 0.5, 0.5)
    :nosy => open_eyes(brush, 5.2, 2.5, -1.5, -2.0)
    :startled => open_eyes(brush, 6.6, 1.9, 0.0, 0.0)
    :blinking => brush.line(cream, 1.8, "M-10-3 H-3 M3-3 H10")
    :gleeful => brush.line(cream, 2.2, "M-10-2 Q-6.5-9-3-2 M3-2 Q6.5-9 10-2")
    :squashed => brush.line(cream, 2.3, "M-10-7 L-3-3 L-10 0 M10-7 L3-3 L10 0")
    :smug => {
      open_eyes(brush, 5.2, 2.6, -1.6, 1.2)
      brush.block(hide, -12.0, -9.5, 24.0, 6.0)
    }
    :cross => {
      open_eyes(brush, 5.2, 2.4, 0.0, -0.5)
      brush.fill(hide, "M-12-10 H12 V-8.5 L0-3 L-12-8.5 Z")
    }
    :dizzy => {
      brush.dot(cream, -6.5, -4.0, 7.0)
      brush.dot(cream, 7.0, -2.5, 4.2)
      brush.dot(ink, -8.5, -6.0, 2.2)
      brush.dot(ink, 8.0, -1.0, 1.8)
    }
  }
}

fn open_eyes(brush: Brush, radius: F64, pupil: F64, look_x: F64, look_y: F64) {
  for x in [-6.3, 6.3] {
    brush.dot(cream, x, -3.5, radius)
    brush.dot(ink, x + look_x, look_y - 3.5, pupil)
  }
}

fn paint_mouth(brush: Brush, mood: Mood) {
  match mood {
    :calm | :nosy | :blinking => brush.line(pink, 1.2, "M-3 12.5 Q0 14 3 12.5")
    :gleeful | :smug => brush.line(pink, 1.6, "M-6 10.5 Q0 17 6 10.5")
    :startled => brush.oval(pink, 0.0, 14.0, 2.6, 3.0)
    :cross => brush.line(pink, 1.5, "M-4 14 Q0 11 4 14")
    :squashed | :dizzy => brush.line(pink, 6.0, "M1.5 14.5 L3 21")
  }
}
