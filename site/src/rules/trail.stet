// Remembers how far the line had moved in each of the last few milliseconds. Sheep land one leap
// after they jump, so where the line was a leap ago says how many have landed, at any pace.
import ./heap { leap_ms }

// How long the view takes over a change of pace. Meanwhile it's out by up to what jumps in an
// eighth of this time, which has to stay under one sheep for the heap to keep its headroom.
const easing_ms = 500

pub type Trail { distances: List<Int> }  // The oldest is first.

// The trail of a line that has been waiting at `distance`.
pub fn Trail.new(distance: Int) -> Trail {
  Trail { distances: List.filled(leap_ms + easing_ms / 2, distance) }
}

// Takes a distance for each millisecond that has passed.
pub fn Trail.extend(edit self, latest: [Int]) {
  @distances.extend(latest)
  @distances.remove_range(0, latest.size)
}

// This is an average around that moment, so it starts and stops gently though the line doesn't.
pub fn Trail.a_leap_ago(self) -> F64 { F64(@distances[..easing_ms].sum()) / F64(easing_ms) }
