// What the camera sees in one frame. It keeps the line of sheep at one height on the screen, so
// once the heap has grown up to that, the ground sinks away.
import ../rules/motion { Point }
import ../rules/night { Night }
import ../rules/pen { sheep_across, sheep_up }
import ./backdrop { Backdrop }
import ./stage { Stage }

// The least space between the line of sheep and the top of the heap.
const headroom = 28.0

pub data Shot {
  stage: Stage,
  sheep_width: F64,
  row_height: F64,
  fence_x: F64,
  lane_y: F64,
  ground_y: F64,
}

// A visitor who has scrolled down has a `lookout`, which is how many sheep are below the view. As
// that isn't a distance, the same sheep stay in view when the pen changes width.
pub fn Shot.new(stage: Stage, night: Night, lookout: F64? = none) -> Shot {
  sheep_width = stage.sheep_width(night.fence)
  row_height = sheep_width * (F64(sheep_up) / F64(sheep_across))
  needed = stage.lane_y + headroom + (night.landed_height() + 1.0) * row_height
  full_rise = lift_off((needed - stage.floor_y()) / row_height) * row_height
  rise = match lookout {
    some(below) => min(below * night.heap.rows_per_sheep() * row_height, full_rise)
    none => full_rise
  }

  Shot {
    stage,
    sheep_width,
    row_height,
    fence_x: stage.fence_x(night.fence),
    lane_y: stage.lane_y - (full_rise - rise),
    ground_y: stage.floor_y() + rise,
  }
}

// How many rows the view rises for a heap that's `excess` rows too tall. It sets off slowly, a row
// early, so as not to go from rest to the heap's full speed at once.
fn lift_off(excess: F64) -> F64 {
  if excess >= 1.0 { return excess }
  run_up = max(excess + 1.0, 0.0)
  run_up * run_up / 4.0
}

// Where a spot in the heap is on the stage. A fence that's closing in pushes sheep ahead of it.
pub fn Shot.locate(self, spot: Point) -> Point {
  Point {
    x: min(@stage.pen_left + spot.x * @sheep_width, @fence_x - @sheep_width / 2.0),
    y: @ground_y - spot.y * @row_height,
  }
}

// Where the middle of a sheep in the line is.
pub fn Shot.walking_y(self) -> F64 { @lane_y - 28.0 }

// How far the view has risen.
pub fn Shot.altitude(self) -> F64 { @ground_y - @stage.floor_y() }

pub fn Shot.backdrop(self) -> Backdrop { Backdrop { ..@stage.backdrop(), ground_y: @ground_y } }

pub fn Shot.is_at_top(self) -> Bool { @lane_y >= @stage.lane_y }

// Whether the view has any room to move up by `distance`, or down if that's negative.
pub fn Shot.can_scroll(self, distance: F64) -> Bool {
  if distance > 0.0 { not @is_at_top() } else { @altitude() > 0.0 }
}

// The lookout after moving the view up by `distance`, or none if that reaches the top.
pub fn Shot.lookout_after(self, night: Night, distance: F64) -> F64? {
  moved = max(distance, -@altitude())
  if @lane_y + moved >= @stage.lane_y { return none }
  (@altitude() + moved) / @row_height / night.heap.rows_per_sheep()
}
