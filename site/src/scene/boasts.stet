// What a gloating keeper says, and the ribbons that it's painted on.
import ../rules/counts { Keeper }
import ../rules/night { Night }

pub const unfurl_ms = 700
pub const fall_ms = 900

const baker_lines = [
  "Perfectly sliced!",
  "Behold my awning!",
  "Straight as a baguette!",
  "The upper crust!",
  "Rise to that, barber!",
]

const barber_lines = [
  "A cut above!",
  "Combed to perfection!",
  "Not a hair out of place!",
  "Such a neat parting!",
  "Sharp as a razor!",
]

pub data Boast { keeper: Keeper, words: Text, is_tied: Bool }

pub fn boast_of(night: Night, keeper: Keeper) -> Boast? {
  claim (result is not none) == night.is_gloating(keeper)
  claim if result is some(boast) { boast.keeper == keeper }

  // The words for a tie appear exactly while both gloat.
  claim if result is some(boast) {
    boast.is_tied == (night.is_gloating(:baker) and night.is_gloating(:barber))
      and boast.is_tied == (boast.words is "Mine are straighter!" | "Stop splitting hairs!")
  }

  if not night.is_gloating(keeper) { return none }
  is_tied = night.is_gloating(:baker) and night.is_gloating(:barber)
  choice = night.heap.width + night.counts.by(keeper)
  words = match keeper {
    :baker if is_tied => "Mine are straighter!"
    :barber if is_tied => "Stop splitting hairs!"
    :baker => baker_lines[choice % baker_lines.size]
    :barber => barber_lines[choice % barber_lines.size]
  }

  Boast { keeper, words, is_tied }
}

// A ribbon flies until its boast is spoiled, and then it falls.
pub data Ribbon { boast: Boast, flown_ms: Int = 0, fallen_ms: Int? = none }

pub fn advance_ribbons(edit ribbons: List<Ribbon>, night: Night, ms: Int) {
  // A keeper has a ribbon flying exactly when they're gloating.
  claim every keeper: Keeper {
    night.is_gloating(keeper)
      == any ribbon in ribbons { ribbon.boast.keeper == keeper and ribbon.fallen_ms is none }
  }

  // It has the boast for this moment, and not one that's left over from another.
  claim every ribbon in ribbons {
    if ribbon.fallen_ms is none { boast_of(night, ribbon.boast.keeper) == ribbon.boast }
  }

  for edit ribbon in ribbons {
    if ribbon.fallen_ms is none and boast_of(night, ribbon.boast.keeper) == ribbon.boast {
      ribbon.flown_ms += ms
    } else {
      ribbon.fallen_ms = (ribbon.fallen_ms else 0) + ms
    }
  }

  ribbons.retain(ribbon => (ribbon.fallen_ms else 0) < fall_ms)
  for keeper in Keeper.all {
    boast = boast_of(night, keeper) else continue
    is_flying = ribbons.any(ribbon => ribbon.boast == boast and ribbon.fallen_ms is none)
    if not is_flying { ribbons.push(Ribbon { boast }) }
  }
}
