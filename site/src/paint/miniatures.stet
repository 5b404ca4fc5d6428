// The sheep as they look from afar. A thousand have to be painted in a frame, with numerals only a
// few pixels high, so each part is copied from a picture of just its size, onto whole pixels.
import browser
import ../rules/counts { Coat }
import ../scene/figures { Figure, Mood }
import ./alphabet { glyph_of }
import ./brush { Brush }
import ./colors { ink }
import ./faces { paint_face }
import ./sheep { inks_of, paint_fleece, wool_of }
import ./stamps { centered, picture_of }

// In the page's pixels.
const smallest_with_numerals = 16.0

table Stance | mood: Mood | legs: Str {
  lying      | :calm      | ""
  blinking   | :blinking  | ""
  striding   | :startled  | "M-24 24 l-20 28 M24 24 l20 28"
  gathered   | :startled  | "M-24 24 l10 32 M24 24 l-10 32"
}

fn stance_of(figure: Figure) -> Stance {
  match figure.kick {
    some(kick) => if kick > 0.0 { :striding } else { :gathered }
    none => if figure.mood == :blinking { :blinking } else { :lying }
  }
}

// The sizes of the parts, in the canvas's pixels.
data Cut { sheep: F64, body: F64, digit_width: F64, digit_height: F64, has_numerals: Bool }

fn Cut.new(sheep: F64, has_numerals: Bool) -> Cut {
  Cut {
    sheep,
    has_numerals,
    body: (1.28 * sheep).round(),
    digit_width: (0.265 * sheep).round(),
    digit_height: (0.42 * sheep).round(),
  }
}

// `resting_width` is how wide the sheep are outside a scramble.
pub fn paint_miniatures(brush: Brush, flock: [Figure], resting_width: F64, page_scale: F64) {
  cut = Cut(resting_width * brush.density, resting_width * page_scale >= smallest_with_numerals)
  bodies = Coat.all.map(coat => Stance.all.map(stance => body_picture(brush, cut, coat, stance)))
  digits = Coat.all.map(coat => List.filled_by(10, digit => digit_picture(brush, cut, coat, digit)))
  brush.at(0.0, 0.0, () => {
    brush.context.reset_transform()
    for figure in reverse flock {
      (x, y) = (figure.at.x * brush.density, figure.at.y * brush.density)
      growth = figure.width / resting_width
      side = cut.body * growth
      body = bodies[Int(figure.coat)][Int(stance_of(figure))]
      brush.context.draw_image(body, (x - side / 2.0).round(), (y - side / 2.0).round(), side, side)
      if figure.width * page_scale < smallest_with_numerals { continue }

      // Four digits are squeezed into a little more than the room for three.
      number = "{figure.number}"
      across = cut.digit_width * growth * min(3.4 / F64(number.size), 1.0)
      left = (x - 0.04 * cut.sheep - across * F64(number.size) / 2.0).round()
      top = (y - 0.15 * cut.sheep).round()
      for i, digit in number.bytes {
        picture = digits[Int(figure.coat)][digit - '0']
        brush.context.draw_image(
          picture,
          left + F64(i) * across,
          top,
          across,
          cut.digit_height * growth,
        )
      }
    }
  })
}

// A picture with just so many pixels, in which `paint` works from the middle in pixels too.
fn exact_picture(
  brush: Brush,
  name: Str,
  across: F64,
  down: F64,
  paint: fn(Brush),
) -> HTMLCanvasElement {
  // A picture's size is rounded up, so this asks for a little less.
  bounds = centered(max(across - 0.01, 0.5) / brush.density, max(down - 0.01, 0.5) / brush.density)
  picture_of(brush, "{name}, {across} by {down}", bounds, it => {
    it.context.set_transform(1, 0, 0, 1, across / 2.0, down / 2.0)
    paint(it)
  })
}

fn body_picture(brush: Brush, cut: Cut, coat: Coat, stance: Stance) -> HTMLCanvasElement {
  exact_picture(brush, "{coat.name} {stance.name} {cut.has_numerals}", cut.body, cut.body, it => {
    it.context.scale(cut.body / 128.0, cut.body / 128.0)
    it.rod("#6b5d7a", 9.0, stance.legs)
    it.at(0.0, 0.0, scale: 0.97, () => paint_fleece(it, coat, 0))
    if cut.has_numerals {
      it.oval(wool_of(coat).base, -3.0, 4.0, 42.0, 26.0)  // Curls would muddle such small ones.
      it.at(33.0, -28.0, scale: 0.9, () => paint_face(it, stance.mood))
    } else {
      it.at(28.0, -12.0, scale: 1.25, () => paint_face(it, stance.mood))
    }
  })
}

fn digit_picture(brush: Brush, cut: Cut, coat: Coat, digit: Int) -> HTMLCanvasElement {
  exact_picture(brush, "{coat.name} {digit}", cut.digit_width, cut.digit_height, it => {
    glyph = glyph_of(Char(u8('0' + digit)))
    it.context.scale(cut.digit_width / 23.0, cut.digit_height / 37.0)
    it.context.translate(-glyph.width / 2.0, 16.0)
    it.line(if coat == :white { ink } else { inks_of(coat).face }, 4.8, glyph.strokes)
  })
}
