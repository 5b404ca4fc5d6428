// What the camera sees in one frame. It keeps the line of sheep at one height on the screen, so
// once the heap has grown up to that, the ground sinks away.
import ../rules/motion { Point }
import ../rules/night { Night }
import ./stage { Stage }

// A sheep's height, as a share of its width.
const sheep_shape = 0.78

// The space between the line of sheep and the top of the heap.
const headroom = 44.0

pub data Shot {
  stage: Stage,
  sheep_width: F64,
  row_height: F64,
  fence_x: F64,
  lane_y: F64,
  ground_y: F64,
}

pub fn Shot.new(stage: Stage, night: Night) -> Shot {
  sheep_width = stage.sheep_width(night.fence)
  row_height = sheep_width * sheep_shape
  rise = max(stage.lane_y + headroom + night.height() * row_height - stage.floor_y(), 0.0)
  Shot {
    stage,
    sheep_width,
    row_height,
    fence_x: stage.fence_x(night.fence),
    lane_y: stage.lane_y,
    ground_y: stage.floor_y() + rise,
  }
}

// Where a spot in the heap is on the stage. A fence that's closing in pushes sheep ahead of it.
pub fn Shot.locate(self, spot: Point) -> Point {
  Point {
    x: min(@stage.pen_left + spot.x * @sheep_width, @fence_x - @sheep_width / 2.0),
    y: @ground_y - spot.y * @row_height,
  }
}

// How far the view has risen.
pub fn Shot.altitude(self) -> F64 { @ground_y - @stage.floor_y() }
