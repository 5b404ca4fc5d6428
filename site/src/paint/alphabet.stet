// A sign painter's hand: the path that the brush takes for each character. The baseline is at 0,
// small letters reach up to -20, and tall ones to about -34.

pub data Glyph { width: F64, strokes: Text }

pub fn glyph_of(letter: Char) -> Glyph {
  (width, strokes) = strokes_of(letter) else panic("the alphabet lacks a character")
  Glyph { width, strokes }
}

pub fn width_of(text: Str) -> F64 {
  var width = 0.0
  for letter in text.chars { width += glyph_of(letter).width }
  width
}

table strokes_of(letter: Char) -> (F64, Str)? {
  '0'  => (24.0, "M12-32 C1-32 1 0 12 0 C23 0 23-32 12-32")
  '1'  => (19.0, "M3-25 Q8-27 10-32 V0 M4 0 H16")
  '2'  => (24.0, "M4-25 C5-35 21-34 19-23 C18-15 7-10 4 0 C9-4 15 3 20-3")
  '3'  => (24.0, "M5-28 C12-37 27-26 10-18 C26-17 19 7 4-3")
  '4'  => (24.0, "M15-32 Q10-19 2-10 H21 M16-32 V0")
  '5'  => (24.0, "M20-32 Q13-30 7-32 L5-18 C26-25 21 8 4-3")
  '6'  => (24.0, "M18-31 C3-33 0 0 12 0 C23 0 22-25 5-15")
  '7'  => (23.0, "M3-28 C6-36 12-28 20-32 Q11-16 9 0")
  '8'  => (24.0, "M12-18 C1-23 5-32 12-32 C20-32 21-22 12-18 C0-12 3 0 12 0 C21 0 24-12 12-18")
  '9'  => (24.0, "M6-1 C21 1 24-32 12-32 C1-32 2-7 19-17")
  'a'  => (22.0, "M16-18 C6-24 0-8 4-2 C8 2 14-4 16-12 M16-20 V-4 Q16 2 22-4")
  'b'  => (20.0, "M11-34 Q4-36 4-26 V-2 C16 5 21-20 13-20 Q8-20 4-12")
  'c'  => (17.0, "M14-17 C8-26-1-11 4-2 Q9 3 16-5")
  'd'  => (22.0, "M16-18 C6-24 0-8 4-2 C8 2 14-4 16-12 M23-34 Q16-36 16-26 V-4 Q16 2 22-4")
  'e'  => (18.0, "M3-9 C16-10 17-21 10-20 C1-19 0 0 9 0 Q13 0 17-5")
  'f'  => (15.0, "M18-32 Q7-38 7-24 V4 Q7 14-2 11 M1-20 H14")
  'g'  => (21.0, "M16-18 C6-24 0-8 4-2 C8 2 14-4 16-12 M16-20 V3 C16 17-2 14-3 7")
  'h'  => (22.0, "M11-34 Q4-36 4-26 V0 M4-10 C8-21 16-24 16-14 V-4 Q16 2 22-4")
  'i'  => (12.0, "M1-17 L5-20 V-4 Q5 2 12-4 M5-28 l1-1")
  'k'  => (20.0, "M11-34 Q4-36 4-26 V0 M4-11 C14-28 23-12 7-10 C12-6 13 4 20-3")
  'l'  => (12.0, "M12-34 Q5-36 5-26 V-4 Q5 2 12-4")
  'm'  => (33.0, "M1-17 L5-20 V0 M5-10 C9-21 16-24 16-14 V0 M16-10 C20-21 27-24 27-14 V-4 q0 6 6 0")
  'n'  => (23.0, "M1-17 L5-20 V0 M5-10 C9-21 17-24 17-14 V-4 Q17 2 23-4")
  'o'  => (20.0, "M11-20 C1-20 0 0 9 0 C19 0 20-20 11-20")
  'p'  => (22.0, "M1-17 L5-20 V13 M5-12 Q9-20 14-20 C22-20 17 5 5-2")
  'r'  => (17.0, "M1-17 L5-20 V0 M5-10 Q10-23 15-19")
  's'  => (17.0, "M14-18 C8-24-1-17 8-11 C18-4 9 4 2-2")
  't'  => (15.0, "M6-27 V-4 Q6 2 14-4 M1-20 H14")
  'u'  => (23.0, "M1-17 L5-20 V-6 C5 4 13 1 17-10 M17-20 V-4 Q17 2 23-4")
  'v'  => (20.0, "M1-18 C6-24 6-8 8 0 C15-5 19-15 16-20")
  'w'  => (30.0, "M1-18 C6-24 5-8 7 0 Q12-6 15-18 Q15-6 18 0 C25-5 28-15 25-20")
  'y'  => (22.0, "M1-17 L5-20 V-6 C5 4 13 1 17-10 M17-20 V3 C17 17-2 14-3 7")
  'z'  => (19.0, "M3-18 C6-23 10-17 16-20 L2 0 C8-4 12 4 18-2")
  'A'  => (32.0, "M-5-6 C-6 4 6 3 11-11 L21-34 L25-4 Q26 2 32-3 M3-15 Q12-10 27-14")
  'B'  => (32.0, "M13-31 V-8 Q13 2 3-1 M4-20 C-8-36 27-39 27-27 Q27-20 17-18 C35-18 30 5 15-1")
  'C'  => (27.0, "M17-23 C28-22 28-35 18-34 C1-32-3 0 14 0 Q21 0 25-7")
  'D'  => (34.0, "M13-31 V-8 Q13 2 3-1 M4-20 C-8-38 31-40 31-17 Q31 3 13-1")
  'M'  => (43.0, "M-4-5 C-3 3 6 2 8-10 L12-33 L21-4 L34-33 L36-4 Q37 2 43-3")
  'N'  => (33.0, "M-4-5 C-3 3 8 2 8-10 V-33 L27 0 V-24 C27-36 35-37 39-32")
  'P'  => (28.0, "M13-31 V-8 Q13 3 1-1 M4-20 C-8-37 29-40 29-25 Q28-15 18-15")
  'R'  => (33.0, "M13-31 V-8 Q13 3 1-1 M4-20 C-8-36 28-39 28-27 Q27-18 15-17 C25-14 22 12 44 9")
  'S'  => (27.0, "M19-25 C30-29 20-38 11-33 C-1-25 23-18 22-8 C21 4-3 4-2-7 Q0-13 5-10")
  'T'  => (27.0, "M2-24 C-8-36 10-35 18-33 S32-31 35-37 M17-32 V-9 C17 3 4 2 4-5")
  '!'  => (14.0, "M8-34 L7-11 M6-1 l1-1")
  ','  => (9.0, "M4-2 Q6 3 1 7")
  ' '  => (11.0, "")
  else => none
}
