// The visits that tests generate. Each is a list of steps, in which a visitor does something and
// then watches. The more closely a test follows the sheep, the shorter its visits have to be.
import ../rules/night { Pace }
import ../rules/pen { Width }

// How long a visitor watches, in milliseconds. The longest outlasts a leap and a scramble.
pub type Stay = Int where 0 <= it <= 1500

// The fence is left alone. In every kind of step, a pace of none is a pause.
pub data PaceChange { pace: Pace?, stay: Stay }
pub type PaceChanges = List<PaceChange> where it.size <= 4

// The fence is dragged to a whole width, and held there.
pub data Drag { width: Width, pace: Pace?, stay: Stay }
pub type Drags = List<Drag> where it.size <= 5

// The fence is moved in any way, and may be moved again within a few frames.
pub data Wiggle { move: FenceMove, pace: Pace?, frames: FrameCount }
pub type Wiggles = List<Wiggle> where it.size <= 5
pub type FenceMove = hold(Reach) | let_go | dial(Width)
pub type FrameCount = Int where 0 <= it <= 16  // The page hears of a move between two frames.

// A hand may hold the fence anywhere, even outside its limits. This is in tenths of a sheep.
pub type Reach = Int where 0 <= it <= 220

// The pen's dial is turned, which is how to change the width after stepping back.
pub data DialTurn { width: Width, fiftieths: Fiftieths }
pub type DialTurns = List<DialTurn> where 1 <= it.size <= 4
pub type Fiftieths = Int where 0 <= it <= 70  // Of a second.

// The fence may be moved, or held between two widths, and the view may then have time to settle.
pub data Viewing { width: Width?, is_held: Bool, pace: Pace?, gaze: Gaze }
pub type Viewings = List<Viewing> where it.size <= 8

pub table Gaze | ms: Int {
  glance       | 100
  look         | 700
  stare        | 2000
}
