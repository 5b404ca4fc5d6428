// A sign painter's hand: the path that the brush takes for each character. The baseline is at 0,
// small letters reach up to -20, and tall ones to about -34.

pub data Glyph { width: F64, strokes: Text }

pub fn glyph_of(letter: Char) -> Glyph {
  (width, strokes) = strokes_of(letter) else panic("the alphabet lacks a character")
  Glyph { width, strokes }
}

pub fn width_of(text: Str) -> F64 {
  var width = 0.0
  for letter in text.chars { width += glyph_of(letter).width }
  width
}

table strokes_of(letter: Char) -> (F64, Str)? {
  '0'  => (24.0, "M12-32 C1-32 1 0 12 0 C23 0 23-32 12-32")
  '1'  => (19.0, "M3-25 Q8-27 10-32 V0 M4 0 H16")
  '2'  => (24.0, "M4-25 C5-35 21-34 19-23 C18-15 7-10 4 0 C9-4 15 3 20-3")
  '3'  => (24.0, "M5-28 C12-37 27-26 10-18 C26-17 19 7 4-3")
  '4'  => (24.0, "M15-32 Q10-19 2-10 H21 M16-32 V0")
  '5'  => (24.0, "M20-32 Q13-30 7-32 L5-18 C26-25 21 8 4-3")
  '6'  => (24.0, "M18-31 C3-33 0 0 12 0 C23 0 22-25 5-15")
  '7'  => (23.0, "M3-28 C6-36 12-28 20-32 Q11-16 9 0")
  '8'  => (24.0, "M12-18 C1-23 5-32 12-32 C20-32 21-22 12-18 C0-12 3 0 12 0 C21 0 24-12 12-18")
  '9'  => (24.0, "M6-1 C21 1 24-32 12-32 C1-32 2-7 19-17")
  else => none
}
