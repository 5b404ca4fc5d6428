// Small pieces of arithmetic that the moving parts share.
import math { pi }

pub data Point { x: F64 = 0.0, y: F64 = 0.0 }

pub fn Point.distance_to(self, other: Point) -> F64 { (@x - other.x).hypot(@y - other.y) }

pub fn Point.toward(self, other: Point, share: F64) -> Point {
  Point { x: mix(@x, other.x, share), y: mix(@y, other.y, share) }
}

pub fn mix(from: F64, to: F64, share: F64) -> F64 { from + (to - from) * share }

// How much of `duration_ms` has gone by, from 0 to 1.
pub fn progress(elapsed_ms: Int, duration_ms: Int) -> F64 {
  (F64(elapsed_ms) / F64(duration_ms)).clamp(0.0, 1.0)
}

// This starts at full speed, so that a motion which keeps being restarted still gets somewhere.
pub fn ease_out(share: F64) -> F64 { 1.0 - (1.0 - share) * (1.0 - share) }

// Rises from 0 to 1 and falls back, `count` times, as `share` goes from 0 to 1.
pub fn hops(share: F64, count: F64 = 1.0) -> F64 {
  if 0.0 < share < 1.0 { (share * count * pi).sin().abs() } else { 0.0 }
}

// A number from 0 up to 1 that looks random, but is always the same for the same arguments. It
// gives each sheep or star its own character, with a different `salt` for each trait.
pub fn quirk(seed: Int, salt: Int) -> F64 {
  ((F64(seed) * 12.9898 + F64(salt) * 78.233).sin() * 43758.5453).floor_mod(1.0)
}
