// Writes as a sign painter does, with a flat brush held at a slant and a block shadow.
import browser
import ./alphabet { glyph_of, width_of }
import ./brush { Brush }

// `streak` is the color that shows where the bristles have parted.
pub data Inks { face: Text, streak: Text, shadow: Text }

// `nib` is half the width of the brush, and `hair` is the width of its thinnest line. A line of
// text with an `arch` drops by that much times the square of the distance from its middle.
pub data Hand { nib: F64, hair: F64, slant: F64, shadow_depth: F64, arch: F64 = 0.0 }

pub const numerals = Hand { nib: 2.1, hair: 3.0, slant: 0.1, shadow_depth: 3.0 }
pub const script = Hand { nib: 1.7, hair: 1.5, slant: 0.22, shadow_depth: 2.2 }

// The text is centered on the origin, and stands on it.
pub fn write(brush: Brush, text: Str, hand: Hand, inks: Inks) {
  path = path_of(text, hand)
  for step in 1..=3 {
    depth = hand.shadow_depth * F64(step) / 3.0
    brush.at(depth, depth, () => sweep(brush, path, hand, inks.shadow))
  }

  sweep(brush, path, hand, inks.face)
  for (side, dashes) in [(-0.6, [13.0, 6.0, 3.0, 9.0]), (0.5, [4.0, 14.0, 9.0, 5.0])] {
    brush.at(side * hand.nib, -0.6 * side * hand.nib, () => {
      brush.context.set_line_dash(dashes)
      brush.stroke(inks.streak, 0.25 * hand.hair, path)
    })
  }
}

fn path_of(text: Str, hand: Hand) -> Path2D {
  path = Path2D()
  var x = -width_of(text) / 2.0
  for letter in text.chars {
    glyph = glyph_of(letter)
    path.add_path(
      Path2D(glyph.strokes),
      b: 2.0 * hand.arch * x,
      c: -hand.slant,
      e: x,
      f: hand.arch * x * x,
    )
    x += glyph.width
  }

  path
}

// Each bristle follows the path beside the others, which is what makes strokes thick and thin.
fn sweep(brush: Brush, path: Path2D, hand: Hand, color: Str) {
  for bristle in -3..=3 {
    side = hand.nib * F64(bristle) / 3.0
    brush.at(side, -0.6 * side, () => brush.stroke(color, hand.hair, path))
  }
}
