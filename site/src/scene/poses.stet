// What each keeper is doing in this frame.
import ../rules/counts { Keeper }
import ../rules/night { Night, gap, station_of }
import ../rules/pen { flock_size }
import ./boasts { Ribbon }

// How far the line moves while a brush comes down, and while it's lifted again.
const downswing = 450.0
const upswing = 1100.0

pub type Attitude = counting | gloating | sulking | aghast | asleep

pub data Pose {
  attitude: Attitude,
  tally: Int,    // Where they are in their count, which reaches its end as the brush lands.
  swing: F64,    // This is 0 with the brush raised, and 1 with it on a sheep.
  splash: F64?,  // How far the drops from the last slap have flown, from 0 to 1.
}

pub fn pose_of(night: Night, ribbons: [Ribbon], keeper: Keeper) -> Pose {
  // Until they're asleep, a keeper looks smug exactly while gloating, and only sulks at a gloater.
  claim (result.attitude == :asleep) == night.is_over()
  claim (result.attitude == :gloating) == (night.is_gloating(keeper) and not night.is_over())
  claim (result.attitude == :sulking)
    == (not night.is_over()
      and not night.is_gloating(keeper)
      and (night.is_gloating(:baker) or night.is_gloating(:barber))
      and every ribbon in ribbons { ribbon.boast.keeper != keeper })

  count = night.counts.by(keeper)
  passed = min(distance_past(night, keeper, 0) / gap, flock_size)
  last_claimed = passed / count * count
  since = if last_claimed > 0 {
    F64(distance_past(night, keeper, last_claimed)) / upswing
  } else {
    1.0
  }

  next = last_claimed + count
  ahead = if next <= flock_size {
    F64(-distance_past(night, keeper, next)) / downswing
  } else {
    1.0
  }

  Pose {
    attitude: attitude_of(night, ribbons, keeper),
    tally: (passed - 1) % count + 1,
    swing: max(1.0 - min(since, ahead), 0.0),
    splash: if since < 1.0 { since } else { none },
  }
}

fn distance_past(night: Night, keeper: Keeper, number: Int) -> Int {
  station_of(keeper) - night.distance_to_jump(number)
}

fn attitude_of(night: Night, ribbons: [Ribbon], keeper: Keeper) -> Attitude {
  if night.is_over() { return :asleep }
  if night.is_gloating(keeper) { return :gloating }

  // Any ribbon that they still have is on its way down.
  if ribbons.any(ribbon => ribbon.boast.keeper == keeper) { return :aghast }
  if Keeper.all.any(rival => night.is_gloating(rival)) { :sulking } else { :counting }
}
