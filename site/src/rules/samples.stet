// A few signs to start from. Each only sets the three numbers.
import ./pattern { Sign, pattern_of }
import ./counts

pub table Sample | label: Str  | sign: Sign {
  awning         | "Awning"    | Sign(3, 4, 9)
  spiral         | "Spiral"    | Sign(4, 6, 13)
  checks         | "Checks"    | Sign(2, 6, 15)
  zigzags        | "Zigzags"   | Sign(6, 7, 13)
  diamonds       | "Diamonds"  | Sign(5, 5, 18)
  dead_heat      | "Dead heat" | Sign(5, 4, 20)
}

test "each sample shows what its label says" {
  expect Sample.awning.sign.pattern(:baker) == :stripes
  for keeper in counts.Keeper.all {
    expect Sample.spiral.sign.pattern(keeper) == :left_spiral
    expect Sample.checks.sign.pattern(keeper) == :checks
    expect Sample.dead_heat.sign.has_stripes(keeper)
  }

  expect Sample.zigzags.sign.has_zigzags()
  expect pattern_of(Sample.diamonds.sign.counts.gold_count(), Sample.diamonds.sign.width)
    == :scatter
}
