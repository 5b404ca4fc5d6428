// Watches the heap as a visitor does, going by the figures that are painted in each frame.
import ../rules/night { Night, Pace }
import ../rules/pattern { Sign }
import ../rules/pen { Width }
import ../scene/figures { Figure }
import ../scene/in_view { figures_in_view }
import ../scene/shot { Shot }
import ./sizes { Screen }

pub const frame_ms = 16

pub data Sight {
  shot: Shot,
  width: Int,
  landed_count: Int,
  is_settled: Bool,
  landed: List<Figure>,  // The landed sheep that are painted.
}

pub fn Sight.new(screen: Screen, night: Night, lookout: F64? = none) -> Sight {
  (shot, landed_count) = (Shot(screen.stage(), night, lookout: lookout), night.landed_count())
  Sight {
    shot,
    width: night.heap.width,
    landed_count,
    is_settled: night.heap.is_settled(),
    landed: figures_in_view(night, shot).filter(figure => figure.number <= landed_count),
  }
}

// What's seen in each frame of the next `ms`.
pub fn watch(screen: Screen, edit night: Night, ms: Int, pace: Pace?) -> List<Sight> {
  var sights = List<Sight>()
  for _ in 0..ms / frame_ms {
    night.advance(frame_ms, pace)
    sights.push(Sight(screen, night))
  }

  sights
}

pub fn Sight.sheep(self, number: Int) -> Figure? {
  @landed.first_where(figure => figure.number == number)
}

// Whether all of a landed sheep is in the picture, and below the line of waiting sheep.
pub fn Sight.shows(self, number: Int) -> Bool {
  figure = @sheep(number) else return false
  half = @shot.row_height / 2.0
  max(@shot.lane_y, 0.0) + half < figure.at.y <= @shot.stage.height - half
    and 0.0 < figure.at.x < @shot.stage.width
}

// The last sheep to land has to be in view. Outside a scramble, so do the top two full rows.
pub fn expect_the_top_in_view(sights: [Sight]) {
  for sight in sights {
    last = sight.landed_count
    first = if sight.is_settled { (last / sight.width - 2) * sight.width + 1 } else { last }
    for number in max(first, 1)..=last { expect sight.shows(number) }
  }
}

// How many rows' worth of landed sheep are in the picture, counting parts of sheep.
pub fn Sight.rows_shown(self) -> F64 {
  shown = @landed.sum(figure => {
    ((@shot.stage.height - figure.at.y) / @shot.row_height + 0.5).clamp(0.0, 1.0)
  })

  shown / F64(@width)
}

// The view never sinks or outruns a stampede, and takes over ten frames to gain or lose that speed.
pub fn expect_a_smooth_view(sights: [Sight]) {
  fastest = F64(Pace.stampede.sheep_a_second)
  var last_speed: F64? = none
  for i in 1..sights.size {
    (before, after) = (sights[i - 1], sights[i])
    if before.is_settled
        and after.is_settled
        and after.shot.fence_x.is_near(before.shot.fence_x, 0.00001) {
      speed = (room_in(after) - room_in(before)) * 1000.0 / F64(frame_ms)
      expect -0.01 < speed < fastest + 0.01
      expect speed.is_near(last_speed else speed, fastest / 10.0)
      last_speed = speed
    } else {
      last_speed = none
      if before.landed_count > 0 { expect_the_view_to_ride_the_top(before, after) }
    }
  }
}

// Moving the fence changes the heap's height quickly. The view goes no further than the top does,
// and while the ground is out of sight, it holds the top steady. Half a row allows for the hopping.
fn expect_the_view_to_ride_the_top(before: Sight, after: Sight) {
  top = before.sheep(before.landed_count) else panic("the top sheep isn't painted")
  moved = after.sheep(top.number) else panic("the top sheep has vanished")
  (drift, rise) = (moved.at.y - top.at.y, after.shot.ground_y - before.shot.ground_y)
  half_a_row = before.shot.row_height / 2.0
  expect rise.abs() < (rise - drift).abs() + half_a_row
  if min(before.shot.ground_y, after.shot.ground_y) > before.shot.stage.height {
    expect drift.abs() < half_a_row
  }
}

// How many sheep would fit between the ground and the line.
fn room_in(sight: Sight) -> F64 {
  (sight.shot.ground_y - sight.shot.lane_y) / sight.shot.row_height * F64(sight.width)
}

// A stampede that's well under way, with 14 sheep in the air.
pub fn stampede(width: Width, head_start: Int) -> Night {
  var night = Night(Sign(3, 4, width), head_start: head_start)
  night.advance(1500, :stampede)
  night
}
