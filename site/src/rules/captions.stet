// The sentences that say what the heap shows, and why.
import ./counts { Keeper }
import ./pattern { Pattern, Sign, pattern_of }

pub fn ordinal(number: Int) -> Text {
  if number % 100 is 11..=13 { return "{number}th" }
  match number % 10 {
    1 => "{number}st"
    2 => "{number}nd"
    3 => "{number}rd"
    else => "{number}th"
  }
}

table name_of(pattern: Pattern) -> Str {
  :stripes      => "Awning stripes"
  :dotted_line  => "A column full of gaps"
  :checks       => "Checks"
  :left_spiral  => "A spiral to the left"
  :right_spiral => "A spiral to the right"
  :scatter      => "A scatter"
}

table gold_name_of(pattern: Pattern) -> Str {
  :stripes                      => "Gold pillars"
  :dotted_line                  => "A string of gold beads"
  :checks or :scatter           => "Gold diamonds"
  :left_spiral or :right_spiral => "A gold staircase"
}

pub fn caption_for(sign: Sign, keeper: Keeper) -> Text {
  (pattern, width, count) = (sign.pattern(keeper), sign.width, sign.counts.by(keeper))
  sum = if pattern == :right_spiral { one_short(width, count) } else { division(width, count) }
  "{name_of(pattern)}: {sum}"
}

pub fn gold_caption(sign: Sign) -> Text {
  count = sign.counts.gold_count()
  if sign.has_zigzags() { return "Zigzags, with gold on every {ordinal(count)}" }
  "{gold_name_of(pattern_of(count, sign.width))} on every {ordinal(count)}"
}

// How the smaller of two numbers goes into the larger.
fn division(one: Int, other: Int) -> Text {
  (whole, part) = (max(one, other), min(one, other))
  product = "{whole} = {whole / part} × {part}"
  if whole % part == 0 { product } else { "{product} + {whole % part}" }
}

fn one_short(width: Int, count: Int) -> Text { "{width} = {(width + 1) / count} × {count} − 1" }

expect [2, 3, 11, 12, 21, 112, 132].map(n => ordinal(n)).join(" ")
  == "2nd 3rd 11th 12th 21st 112th 132nd"

expect caption_for(Sign(3, 4, 15), :baker) == "Awning stripes: 15 = 5 × 3"
expect caption_for(Sign(3, 4, 15), :barber) == "A spiral to the right: 15 = 4 × 4 − 1"
expect caption_for(Sign(3, 4, 3), :barber) == "A spiral to the right: 3 = 1 × 4 − 1"
expect caption_for(Sign(3, 4, 9), :barber) == "A spiral to the left: 9 = 2 × 4 + 1"
expect caption_for(Sign(2, 4, 9), :baker) == "Checks: 9 = 4 × 2 + 1"
expect caption_for(Sign(5, 4, 18), :baker) == "A scatter: 18 = 3 × 5 + 3"
expect caption_for(Sign(8, 4, 4), :baker) == "A column full of gaps: 8 = 2 × 4"
expect gold_caption(Sign(4, 6, 12)) == "Gold pillars on every 12th"
