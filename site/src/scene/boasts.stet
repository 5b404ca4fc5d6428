// What a gloating keeper says, and the ribbons that it's painted on.
import ../rules/counts { Keeper }
import ../rules/pattern { Sign }

pub const unfurl_ms = 700
pub const fall_ms = 900

const baker_lines = [
  "Perfectly sliced!",
  "Behold my awning!",
  "Straight as a baguette!",
  "The upper crust!",
  "Rise to that, barber!",
]

const barber_lines = [
  "A cut above!",
  "Combed to perfection!",
  "Not a hair out of place!",
  "Such a neat parting!",
  "Sharp as a razor!",
]

pub data Boast { keeper: Keeper, words: Text, is_tied: Bool }

pub fn boast_of(sign: Sign, keeper: Keeper) -> Boast? {
  claim (result is not none) == sign.is_gloating(keeper)
  claim if result is some(boast) { boast.keeper == keeper }

  if not sign.is_gloating(keeper) { return none }
  is_tied = sign.is_gloating(:baker) and sign.is_gloating(:barber)
  choice = sign.width + sign.counts.by(keeper)
  words = match keeper {
    :baker if is_tied => "Mine are straighter!"
    :barber if is_tied => "Stop splitting hairs!"
    :baker => baker_lines[choice % baker_lines.size]
    :barber => barber_lines[choice % barber_lines.size]
  }

  Boast { keeper, words, is_tied }
}

// A ribbon flies until its boast is spoiled, and then it falls.
pub data Ribbon { boast: Boast, flown_ms: Int = 0, fallen_ms: Int? = none }

pub fn advance_ribbons(edit ribbons: List<Ribbon>, sign: Sign, ms: Int) {
  // A keeper has a ribbon flying exactly when they're gloating.
  claim every keeper: Keeper {
    sign.is_gloating(keeper)
      == any ribbon in ribbons { ribbon.boast.keeper == keeper and ribbon.fallen_ms is none }
  }

  // It has the boast for these numbers, and not one that's left over from others.
  claim every ribbon in ribbons {
    if ribbon.fallen_ms is none { boast_of(sign, ribbon.boast.keeper) == ribbon.boast }
  }

  for edit ribbon in ribbons {
    if ribbon.fallen_ms is none and boast_of(sign, ribbon.boast.keeper) == ribbon.boast {
      ribbon.flown_ms += ms
    } else {
      ribbon.fallen_ms = (ribbon.fallen_ms else 0) + ms
    }
  }

  ribbons.retain(ribbon => (ribbon.fallen_ms else 0) < fall_ms)
  for keeper in Keeper.all {
    boast = boast_of(sign, keeper) else continue
    is_flying = ribbons.any(ribbon => ribbon.boast == boast and ribbon.fallen_ms is none)
    if not is_flying { ribbons.push(Ribbon { boast }) }
  }
}
