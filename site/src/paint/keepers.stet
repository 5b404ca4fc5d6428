// The keepers' heads. The origin is between the eyes and the nose.
import ../rules/counts { Keeper }
import ../scene/poses { Attitude }
import ./brush { Brush, circle }
import ./colors { blue, cream, ink, red }

const mouth = "#7d1424"

pub table skin_of(keeper: Keeper) -> Str {
  :baker  => "#f6bf9c"
  :barber => "#cf9468"
}

pub fn paint_head(brush: Brush, keeper: Keeper, attitude: Attitude) {
  match keeper {
    :baker => paint_baker(brush)
    :barber => paint_barber(brush)
  }

  paint_expression(brush, attitude)
  if keeper == :barber {
    paint_mustache(brush, is_perky: attitude is :counting | :gloating | :aghast)
  }

  brush.oval(if keeper == :baker { "#e8896f" } else { "#b06f4a" }, 0.0, 4.0, 5.5, 5.0)
}

// The baker wears a toque even in bed.
fn paint_baker(brush: Brush) {
  brush.shape("#b8552b", circle(-27.0, -10.0, 8.0) + circle(27.0, -10.0, 8.0))
  brush.shape(skin_of(:baker), "M-25-20 C-38 10-28 30 0 30 C28 30 38 10 25-20 Z")
  brush.fill("#f29a88", circle(-20.0, 10.0, 6.5) + circle(20.0, 10.0, 6.5))
  brush.shape(
    "#fffdf8",
    circle(-22.0, -39.0, 14.0) + circle(-1.0, -46.0, 19.0) + circle(20.0, -39.0, 14.0),
  )
  brush.line("#d5cbd9", 2.0, "M-13-42 q3 6 2 12 M11-42 q-3 6-2 12")
  brush.shape(red, "M-26-29 Q0-34 26-29 V-19 Q0-24-26-19 Z")
}

fn paint_barber(brush: Brush) {
  brush.shape(skin_of(:barber), circle(-24.0, 0.0, 5.5) + circle(24.0, 0.0, 5.5))
  brush.shape(skin_of(:barber), "M-23-22 C-27 10-18 33 0 33 C18 33 27 10 23-22 Z")
  brush.line(ink, 4.0, "M-22-18 V-4 M22-18 V-4")
  brush.shape(blue, "M24-24 C22-70-46-72-52-20 Q-40-42-24-36 V-24 Z")
  brush.line(cream, 4.0, "M-21-38 Q-2-43 17-39 M-29-42 Q-20-52-6-54 M-39-37 L-36-47")
  brush.shape(cream, circle(-52.0, -16.0, 6.5) + "M-25-28 Q0-33 25-28 V-19 Q0-24-25-19 Z")
}

fn paint_mustache(brush: Brush, is_perky: Bool) {
  tip = if is_perky { -3 } else { 26 }
  for side in [-1, 1] {
    brush.fill(
      ink,
      "M0 7 C{12 * side} 1 {22 * side} 17 {36 * side} {tip} C{30 * side} 21 {8 * side} 20 0 13 Z",
    )
  }
}

fn paint_expression(brush: Brush, attitude: Attitude) {
  match attitude {
    :counting => {
      paint_sleepless_eyes(brush, 6.0, 2.6)
      brush.line(ink, 2.2, "M-17-13 L-6-16 M6-16 L17-13")
      brush.oval(mouth, 0.0, 21.0, 4.0, 3.5)
    }
    :gloating => {
      brush.line(
        ink,
        2.6,
        "M-16-3 Q-10-11-5-3 M5-3 Q10-11 16-3 M-17-13 q6-5 11-2 M17-13 q-6-5-11-2",
      )
      brush.shape(mouth, "M-13 13 Q0 16 13 13 C10 29-10 29-13 13 Z")
      brush.fill(cream, "M-12 13.5 Q0 16 12 13.5 L10 18 Q0 20-10 18 Z")
    }
    :sulking => {
      paint_sleepless_eyes(brush, 5.5, 2.6)
      brush.line(ink, 4.0, "M-17-13 L-4-8 M4-8 L17-13")
      brush.line(mouth, 2.6, "M-7 24 Q0 17 7 24")
    }
    :aghast => {
      paint_sleepless_eyes(brush, 8.0, 1.8)
      brush.oval(mouth, 0.0, 21.0, 7.0, 8.0)
    }
    :asleep => {
      brush.line(ink, 2.4, "M-16-5 Q-10 1-5-5 M5-5 Q10 1 16-5")
      brush.line(mouth, 2.4, "M-6 20 Q0 25 6 20")
    }
  }
}

fn paint_sleepless_eyes(brush: Brush, radius: F64, pupil: F64) {
  for x in [-10.0, 10.0] {
    brush.dot("#5b3a7855", x, -1.0, radius + 1.5)
    brush.dot("#fffdf8", x, -5.0, radius)
    brush.dot(ink, x + 0.5, -3.5, pupil)
  }
}
