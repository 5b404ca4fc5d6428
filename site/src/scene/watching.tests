// Watches the heap as a visitor does, going by the figures that are painted in each frame.
import ../rules/night { Night, Pace }
import ./figures { Figure, figures }
import ./shot { Shot }
import ./stage { Stage }

pub const frame_ms = 16

// The size of the canvas in each of these windows.
pub table Screen | across: F64 | down: F64 {
  low_laptop     | 1366.0      | 526.0  // 1366 by 650
  laptop         | 1280.0      | 676.0  // 1280 by 800
  phone          | 390.0       | 532.0  // 390 by 800
  small_phone    | 375.0       | 332.0  // 375 by 600
  phone_on_side  | 512.0       | 380.0  // 800 by 380
}

pub fn Screen.stage(self) -> Stage { Stage(self.across, self.down) }

pub data Sight {
  shot: Shot,
  width: Int,
  landed_count: Int,
  is_settled: Bool,
  landed: List<Figure>,  // The landed sheep that are painted.
}

pub fn Sight.new(screen: Screen, night: Night, lookout: F64? = none) -> Sight {
  (shot, landed_count) = (Shot(screen.stage(), night, lookout: lookout), night.landed_count())
  Sight {
    shot,
    width: night.heap.width,
    landed_count,
    is_settled: night.heap.is_settled(),
    landed: figures(night, shot).filter(figure => figure.number <= landed_count),
  }
}

// What's seen in each frame of the next `ms`.
pub fn watch(screen: Screen, edit night: Night, ms: Int, pace: Pace?) -> List<Sight> {
  var sights = List<Sight>()
  for _ in 0..ms / frame_ms {
    night.advance(frame_ms, pace)
    sights.push(Sight(screen, night))
  }

  sights
}

pub fn Sight.sheep(self, number: Int) -> Figure? {
  @landed.first_where(figure => figure.number == number)
}

// Whether all of a landed sheep is in the picture, and below the line of waiting sheep.
pub fn Sight.shows(self, number: Int) -> Bool {
  figure = @sheep(number) else return false
  half = @shot.row_height / 2.0
  max(@shot.lane_y, 0.0) + half < figure.at.y <= @shot.stage.height - half
    and 0.0 < figure.at.x < @shot.stage.width
}

// The last sheep to land has to be in view. Outside a scramble, so do the top two full rows.
pub fn expect_the_top_in_view(sights: [Sight]) {
  for sight in sights {
    last = sight.landed_count
    first = if sight.is_settled { (last / sight.width - 2) * sight.width + 1 } else { last }
    for number in max(first, 1)..=last { expect sight.shows(number) }
  }
}
