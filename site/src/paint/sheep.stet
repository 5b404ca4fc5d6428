// A sheep is drawn 100 units wide, with the origin at its middle.
import browser
import math { tau }
import ../rules/counts { Coat }
import ../rules/motion { quirk }
import ../scene/figures { Figure }
import ./alphabet { width_of }
import ./brush { Brush, circle, rectangle }
import ./colors { cream, ink }
import ./faces { paint_face }
import ./lettering { Inks, numerals, write }
import ./sky { paint_sparkle }
import ./stamps { Bounds, centered, stamp }

const fleece_cuts = 3
const room_for_number = 70.0

pub data Wool { base: Text, light: Text, dark: Text }

pub table wool_of(coat: Coat) -> Wool {
  :white => Wool { base: "#ece6e2", light: "#fffdf8", dark: "#b5adc4" }
  :red   => Wool { base: colors.red, light: "#f76f5c", dark: "#9a2230" }
  :blue  => Wool { base: colors.blue, light: "#5f9df5", dark: "#1e449c" }
  :gold  => Wool { base: colors.gold, light: "#ffee9c", dark: "#bf7c12" }
}

pub table inks_of(coat: Coat) -> Inks {
  :white => Inks { face: "#57496e", streak: "#9b90ad", shadow: "#c6bdcc" }
  :red   => Inks { face: cream, streak: "#f2a490", shadow: "#67111f" }
  :blue  => Inks { face: cream, streak: "#a5c3f0", shadow: "#102660" }
  :gold  => Inks { face: "#7d1424", streak: "#c4603a", shadow: "#fff6c8" }
}

pub fn paint_sheep(brush: Brush, figure: Figure) {
  (coat, cut) = (figure.coat, figure.number % fleece_cuts)
  brush.at(figure.at.x, figure.at.y, scale: figure.width / 100.0, turn: figure.tilt, () => {
    brush.context.scale(1.0 + figure.squash, 1.0 - figure.squash)
    if figure.kick is some(kick) { paint_legs(brush, kick) }
    stamp(
      brush,
      "{coat.name} fleece {cut}",
      centered(116.0, 100.0),
      it => paint_fleece(it, coat, cut),
    )
    brush.at(34.0, -21.0, turn: 0.5 * (quirk(figure.number, 8) - 0.4), () => {
      stamp(
        brush,
        "{figure.mood.name} face",
        centered(64.0, 56.0),
        it => paint_face(it, figure.mood),
      )
    })

    paint_number(brush, "{figure.number}", coat)
    if figure.glint > 0.0 {
      brush.at(-34.0, -26.0, scale: 2.2 * figure.glint, () => paint_sparkle(brush))
    }
  })
}

// The swing is rounded to a tenth, so that a few pictures of all four legs serve every sheep.
fn paint_legs(brush: Brush, kick: F64) {
  swing = kick.round_to(1)
  stamp(
    brush,
    "legs {swing}",
    Bounds { left: -61.0, top: 24.0, width: 122.0, height: 36.0 },
    it => {
      for (x, share) in [(-28.0, 1.0), (-16.0, 0.6), (16.0, -0.6), (28.0, -1.0)] {
        it.at(x, 24.0, turn: share * swing, () => it.rod("#6b5d7a", 6.5, "M0 0 V29"))
      }
    },
  )
}

// A long number is squeezed more than it's shortened, as a sign painter would fit it.
fn paint_number(brush: Brush, number: Str, coat: Coat) {
  fit = min(room_for_number / width_of(number), 1.2)
  brush.at(-10.0, 6.0, () => {
    brush.context.scale(fit, (fit + 1.0) / 2.0)
    brush.context.translate(-width_of(number) / 2.0, 0)
    for letter in number.chars {
      digit = "{letter}"
      brush.context.translate(width_of(digit) / 2.0, 0)
      stamp(brush, "{coat.name} {digit}", centered(34.0, 46.0), it => {
        it.at(-2.0, 15.0, () => write(it, digit, numerals, inks_of(coat)))
      })

      brush.context.translate(width_of(digit) / 2.0, 0)
    }
  })
}

pub fn paint_fleece(brush: Brush, coat: Coat, cut: Int) {
  (wool, outline) = (wool_of(coat), fleece_outline(cut))
  brush.line(ink, 4.0, outline)
  brush.fill(wool.dark, outline)
  brush.clip(outline)
  brush.at(-1.5, -6.0, () => brush.fill(wool.base, outline))
  if coat == :gold { paint_gold_leaf(brush, wool, cut) }
  for curl in 0..9 {
    angle = tau * (F64(curl) + quirk(cut, curl)) / 9.0
    brush.at(39.0 * angle.cos(), 27.0 * angle.sin() - 3.0, turn: angle, () => {
      brush.line(wool.light, 2.6, "M-1-6 C7-5 7 5 0 5 Q-3 4-1 1")
    })
  }
}

// A ring of puffs, pushed out toward the corners so that the sheep pack without big gaps.
fn fleece_outline(cut: Int) -> Text {
  var outline = rectangle(-36.0, -26.0, 72.0, 52.0)
  for puff in 0..12 {
    angle = tau * (F64(puff) + 0.4 * quirk(puff, cut)) / 12.0
    reach = 1.0 + 0.16 * (2.0 * angle).sin().abs()
    radius = 13.0 + 3.5 * quirk(cut, puff + 20)
    outline.add(circle(36.0 * reach * angle.cos(), 26.5 * reach * angle.sin(), radius))
  }

  outline
}

// Gold leaf goes on in small squares, and each catches the light in its own way.
fn paint_gold_leaf(brush: Brush, wool: Wool, cut: Int) {
  for leaf in 0..30 {
    (x, y) = (F64(leaf % 6) * 19.0 - 48.0, F64(leaf / 6) * 19.0 - 42.0)
    brush.at(x, y, turn: 0.5 * quirk(leaf, cut), () => {
      brush.fade(0.6 * quirk(leaf, cut + 5))
      brush.block(if leaf % 4 == 0 { wool.dark } else { wool.light }, -10.0, -10.0, 20.0, 20.0)
    })
  }
}
