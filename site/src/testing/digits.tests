// Reads a number from a picture, a digit at a time.
import test_tabs { BrowserTab, TestColor }
import ../paint/alphabet { width_of }
import ../paint/lettering { numerals }
import ../scene/figures { Figure }
import ../scene/stage { Stage }
import ./looking { coat_at, color_on, stage_of }

// How the digits look at three points across and seven down. A ? is on the edge of a stroke. Any
// two differ at three points or more, so a digit with one point wrong is still nearest to itself.
const dotted_digits = [
  ".## .#. ?## ?## .## ### .## ### ?## ?##",
  "#.# ?#. #.# #?# .## #.. ... ?.# #.# #.#",
  "#.# .#. ..# .#. .## ##? #?. .#? ##? #.#",
  "#.# .#. .?# .## ??# ### ### .#. .## #?#",
  "#.# .#. .#. ..# ### ..# #.# .#. #.# ..#",
  "#.# .#. ?.. ..# ### ..# #.# .#. #.# .?#",
  "?#. ### ##? ##. .?? ##. ?#. .?. ##? #..",
]

// Where those points are, from the middle of a digit's foot.
const dot_xs = [-7.0, 1.0, 6.0]
const dot_ys = [-31.0, -27.0, -20.0, -17.0, -11.0, -8.0, 0.0]

// Looks at each of a digit's points, with # for ink. Every reader of digits goes through this.
pub fn sample_dots(has_ink: fn(F64, F64) -> Bool) -> Text {
  var dots = ""
  for y in dot_ys {
    for x in dot_xs {
      dots.add(if has_ink(x, y) { "#" } else { "." })
    }
  }

  dots
}

fn dots_of(digit: Int) -> Text {
  dotted_digits.map(row => row[4 * digit..4 * digit + 3]).join("")
}

fn differences(one: Str, other: Str) -> Int {
  List.filled_by(one.size, i => (one[i], other[i])).count(pair => pair is ('#', '.') | ('.', '#'))
}

test "the reader can tell any two digits apart" {
  for digit in 0..10 {
    for other in 0..digit { expect differences(dots_of(digit), dots_of(other)) >= 3 }
  }
}

// This allows for one wrong point, and gives "?" if there are more.
fn digit_like(dots: Str) -> Text {
  for digit in 0..10 {
    if differences(dots, dots_of(digit)) <= 1 { return "{digit}" }
  }

  "?"
}

// This is for strokes that are so thin that several points may miss them.
pub fn nearest_digit(dots: Str) -> Int {
  List.filled_by(10, digit => digit).sorted_by(digit => differences(dots, dots_of(digit)))[0]
}

pub fn is_ink(color: TestColor, coat: Str) -> Bool {
  match coat {
    "R" => color.g > 140
    "B" => color.r > 130
    "G" => color.g < 110
    else => color.r < 165
  }
}

// The dots of each digit on a sheep. `layout` is the number that should be there, and only says
// where to look.
pub fn dots_on(coat: Str, layout: Str, color_at: fn(F64, F64) -> TestColor) -> List<Text> {
  squeeze = min(70.0 / width_of(layout), 1.2)
  var digits = List<Text>(), left = -width_of(layout) / 2.0
  for letter in layout.chars {
    middle = left + width_of("{letter}") / 2.0 - 2.0
    digits.push(sample_dots((x, y) => {
      across = -10.0 + squeeze * (middle + x - numerals.slant * y)
      down = 6.0 + (squeeze + 1.0) / 2.0 * (15.0 + y)
      is_ink(color_at(across, down), coat)
    }))

    left += width_of("{letter}")
  }

  digits
}

pub fn read_number(tab: BrowserTab, stage: Stage, figure: Figure, layout: Str) -> Text {
  dots_on(coat_at(tab, stage, figure), layout, (x, y) => color_on(tab, stage, figure, x, y))
    .map(dots => digit_like(dots))
    .join("")
}

// Expects a row of sheep to wear these numbers, from left to right.
pub fn expect_row(tab: BrowserTab, row: [Figure], first: Int, last: Int) {
  stage = stage_of(tab)
  expect List.filled_by(row.size, i => read_number(tab, stage, row[i], "{first + i}"))
    == List.filled_by(last - first + 1, i => "{first + i}")
}
