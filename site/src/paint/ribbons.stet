// A boast unfurls across the sky, in gold on its keeper's color.
import browser
import ../rules/motion { ease_out, progress }
import ../scene/boasts { Boast, Ribbon, fall_ms, unfurl_ms }
import ../scene/stage { Placing }
import ./alphabet { width_of }
import ./brush { Brush, rectangle }
import ./colors { cream, gold, ink, paint_of, shade_of }
import ./lettering { Hand, Inks, script, write }
import ./stamps { centered, stamp }

pub const arch = 0.00035
const tail_length = 62.0

// `drop` is how far it falls as it fades, once it's spoiled.
pub fn paint_ribbon(brush: Brush, ribbon: Ribbon, placing: Placing, drop: F64 = 240.0) {
  (boast, at) = (ribbon.boast, placing.at)

  // A ribbon shrinks smoothly as the view scrolls, and a few pictures have to serve for that.
  size = (placing.size * 5.0).ceil() / 5.0
  reach = (half_length(boast) + tail_length) * size
  unfurled = reach * ease_out(progress(ribbon.flown_ms, unfurl_ms))
  fall = progress(ribbon.fallen_ms else 0, fall_ms).powi(2)
  sway = 0.012 * (F64(ribbon.flown_ms) / 600.0).sin()
  brush.at(
    at.x,
    at.y + drop * fall,
    scale: placing.size / size,
    turn: sway + drop / 480.0 * fall,
    () => {
      brush.fade(1.0 - fall)
      brush.clip(rectangle(-unfurled, -120.0, 2.0 * unfurled, 240.0))
      stamp(brush, "{boast.words} at {size}", centered(2.0 * reach, 150.0 * size), it => {
        it.at(0.0, 0.0, scale: size, () => paint_boast(it, boast))
      })
    },
  )
}

fn half_length(boast: Boast) -> F64 { width_of(boast.words) / 2.0 + 26.0 }

pub fn paint_boast(brush: Brush, boast: Boast) {
  half = half_length(boast)
  for side in [-1.0, 1.0] {
    brush.at(side * half, arch * half * half, () => {
      brush.context.scale(side, 1.0)
      brush.shape(shade_of(boast.keeper), "M-22-20 L56-8 L34 15 L50 46 L-22 38 Z")
      brush.fill(ink, "M0 30 L-22 38 V20 Z")
    })
  }

  brush.shape(paint_of(boast.keeper), band(half, 31.0))
  brush.line(gold, 1.2, band(half - 4.0, 27.5))
  brush.at(-3.0, 11.0, () => {
    write(
      brush,
      boast.words,
      Hand { ..script, arch },
      Inks { face: "#ffe9a6", streak: gold, shadow: ink },
    )
  })

  if not boast.is_tied { brush.at(0.0, 48.0, () => paint_signature(brush, boast)) }
}

// A strip that curves as the lettering does.
fn band(half: F64, half_height: F64) -> Text {
  drop = arch * half * half
  top = "M{-half} {drop - half_height} q{half} {-2.0 * drop} {2.0 * half} 0"
  "{top} v{2.0 * half_height} q{-half} {-2.0 * drop} {-2.0 * half} 0 Z"
}

fn paint_signature(brush: Brush, boast: Boast) {
  brush.at(0.0, 5.0, scale: 0.45, () => {
    write(brush, "says the {boast.keeper.name}", script, Inks {
      face: cream,
      streak: cream,
      shadow: ink,
    })
  })

  for side in [-1.0, 1.0] {
    brush.at(66.0 * side, 0.0, () => {
      brush.context.scale(side, 1.0)
      brush.line(
        gold,
        1.4,
        "M0 1 C14 8 34 4 32-4 C30-11 17-6 26 2 C40 12 52-6 66-2 C76 2 68 12 63 6",
      )
    })
  }
}
