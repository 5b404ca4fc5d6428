// A sheep as it's to be painted, and the moods and poses that every view of it shares.
import ../rules/counts { Coat }
import ../rules/motion { Point, mix, quirk }
import ../rules/pen { Number }

pub type Mood = calm | nosy | blinking | startled | gleeful | smug | cross | squashed | dizzy

pub data Figure {
  number: Number,
  coat: Coat,
  at: Point,
  width: F64,
  mood: Mood,
  tilt: F64 = 0.0,
  squash: F64 = 0.0,  // The share of its height that has been turned into width.
  glint: F64 = 0.0,   // How brightly its gold leaf is catching the light.
  kick: F64? = none,  // How far its legs are swung out, or none if they're tucked in.
}

// `load` is how many sheep are on top of this one. Some put up with more than others do.
pub fn resting_mood(number: Number, coat: Coat, load: Int) -> Mood {
  if coat == :gold { return :smug }
  temper = quirk(number, 6)
  if F64(load) < mix(2.0, 8.0, quirk(number, 7)) {
    return if temper < 0.6 { :calm } else { :nosy }
  }

  if temper < 0.5 { :cross } else if temper < 0.82 { :squashed } else { :dizzy }
}

pub fn with_blinks(mood: Mood, number: Number, clock: Int) -> Mood {
  period = 2600 + number * 397 % 2500
  if (clock + number * 761) % period < 150 { :blinking } else { mood }
}

// Each sheep lies at its own slight angle.
pub fn resting_tilt(number: Number) -> F64 { 0.12 * (quirk(number, 4) - 0.5) }

// The legs of a sheep that's on its way to a new place, which are out of step with its neighbors'.
pub fn clambering_kick(number: Number, clock: Int) -> F64 {
  0.8 * (F64(clock) / 45.0 + F64(number)).sin()
}
