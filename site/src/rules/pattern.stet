// The patterns that a count makes in a pen.
import ./counts { Counts, Keeper }
import ./pen { Number, Width, place_of }

// All that a visitor chooses. The whole woolly shop sign follows from it.
pub data Sign { counts: Counts, width: Width }

pub fn Sign.new(baker: counts.Count, barber: counts.Count, width: Width) -> Sign {
  Sign { counts: Counts { baker, barber }, width }
}

pub type Pattern =
  | stripes      // Unbroken columns.
  | dotted_line  // One column, with gaps in it.
  | checks       // Each row's marks are halfway between those of the row below.
  | left_spiral
  | right_spiral
  | scatter

// The pattern of every `count`th sheep. Each row's marks are those of the row below, moved left by
// whatever the width leaves over.
pub fn pattern_of(count: Int, width: Width) -> Pattern {
  require count >= 2

  left_over = width % count
  if left_over == 0 { return :stripes }
  if count % width == 0 { return :dotted_line }
  if left_over * 2 == count { return :checks }
  if left_over == 1 { return :left_spiral }
  if left_over == count - 1 { return :right_spiral }
  :scatter
}

pub fn Sign.pattern(self, keeper: Keeper) -> Pattern { pattern_of(@counts.by(keeper), @width) }

pub fn Sign.has_stripes(self, keeper: Keeper) -> Bool {
  claim result == (@width % @counts.by(keeper) == 0)

  @pattern(keeper) == :stripes
}

// Two spirals that lean opposite ways cross each other.
pub fn Sign.has_zigzags(self) -> Bool {
  (@pattern(:baker), @pattern(:barber)) is (:left_spiral, :right_spiral)
    | (:right_spiral, :left_spiral)
}

// If a keeper has stripes, every column is either all theirs or not theirs at all.
pub proof fn stripes_are_unbroken(sign: Sign, keeper: Keeper, one: Number, other: Number) {
  require sign.has_stripes(keeper)
  require place_of(one, sign.width).column == place_of(other, sign.width).column
  claim sign.counts.is_claimed(one, keeper) == sign.counts.is_claimed(other, keeper)
}

// Any other keeper has a broken column: the sheep on top of their first isn't theirs.
pub proof fn other_patterns_are_broken(sign: Sign, keeper: Keeper, first: Number, above: Number) {
  require not sign.has_stripes(keeper) and first == sign.counts.by(keeper)
  require place_of(above, sign.width).column == place_of(first, sign.width).column
  require place_of(above, sign.width).row == place_of(first, sign.width).row + 1
  claim sign.counts.is_claimed(first, keeper) and not sign.counts.is_claimed(above, keeper)
}
