import ../paint/alphabet { width_of }
import ../rules/pattern { Sign }

// Forty sheep make two rows of the widest pen.
fn stocked(sign: Sign) -> Night { Night(sign, head_start: 40) }

test "the sign painter has every letter of every boast, and room for it" {
  for count in 2..=12 {
    for width in 2..=20 {
      for sign in [Sign(count, 11, width), Sign(11, count, width)] {
        for keeper in Keeper.all {
          if boast_of(stocked(sign), keeper) is some(boast) { expect width_of(boast.words) < 420.0 }
        }
      }
    }
  }
}

test "however the sign changes, each gloater flies one ribbon" (changes: List<(Sign, u8)>) {
  var ribbons = List<Ribbon>()
  for (sign, ms) in changes {
    advance_ribbons(edit ribbons, stocked(sign), ms)
    for keeper in Keeper.all {
      flying = ribbons.count(ribbon => ribbon.boast.keeper == keeper and ribbon.fallen_ms is none)
      expect flying == if sign.width % sign.counts.by(keeper) == 0 { 1 } else { 0 }
    }
  }
}

test "a spoiled ribbon falls, and then is gone" {
  var ribbons = List<Ribbon>()
  advance_ribbons(edit ribbons, stocked(Sign(3, 4, 9)), 16)
  advance_ribbons(edit ribbons, stocked(Sign(3, 4, 10)), 16)
  expect ribbons.map(ribbon => ribbon.fallen_ms) == [some(16)]
  advance_ribbons(edit ribbons, stocked(Sign(3, 4, 10)), fall_ms)
  expect ribbons.is_empty()
}
