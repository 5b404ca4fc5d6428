expect pattern_of(3, 9) == :stripes
expect pattern_of(9, 9) == :stripes
expect pattern_of(8, 4) == :dotted_line
expect pattern_of(2, 9) == :checks
expect pattern_of(4, 10) == :checks
expect pattern_of(4, 9) == :left_spiral
expect pattern_of(4, 11) == :right_spiral
expect pattern_of(5, 12) == :scatter

expect Sign(3, 4, 7).has_zigzags()
expect not Sign(3, 4, 13).has_zigzags()

test "a pattern's name says where the next row's mark is" {
  for count in counts.lowest_count..=counts.highest_count {
    for width in pen.narrowest..=pen.widest {
      shift = match pattern_of(count, width) {
        :stripes => 0
        :checks => count / 2
        :left_spiral => -1
        :right_spiral => 1
        :dotted_line | :scatter => continue
      }

      for marked in count..=200 by count {
        place = place_of(marked, width)
        wanted = pen.Place { row: place.row + 1, column: place.column + shift }
        for number in marked..=marked + 2 * width {
          if place_of(number, width) == wanted { expect number % count == 0 }
        }
      }
    }
  }
}
