// Follows each sheep across the screen, from the line through the air to its place in the heap.
import ../rules/heap { leap_ms, scramble_ms }
import ../rules/motion { Point }
import ../rules/night { Night, Pace }
import ../rules/pattern { Sign }
import ../rules/pen { Number, Width, narrowest, widest }
import ../testing/sizes { Screen }
import ../testing/visits { Wiggle, Wiggles }
import ../testing/watching { frame_ms, stampede }
import ./in_view { figures_in_view }
import ./shot { Shot }
import ./stage { Stage }

// In a frame, this is under three quarters of the width of a sheep in the line.
const small_step = 43.0

// Where each sheep is painted, by its number.
type Frame = Map<Int, Point>

type Film {
  stage: Stage,
  night: Night,
  lookout: F64?,
  frames: List<Frame> = [],
  fence_xs: List<F64> = [],
}

fn Film.new(screen: Screen, take night: Night, lookout: F64? = none) -> Film {
  var film = Film { stage: screen.stage(), night, lookout }
  film.record()
  film
}

fn Film.shot(self) -> Shot { Shot(@stage, @night, lookout: @lookout) }

fn Film.frame(self) -> Frame {
  Map.of(figures_in_view(@night, @shot()), figure => (Int(figure.number), figure.at))
}

fn Film.record(edit self) {
  @frames.push(@frame())
  @fence_xs.push(@shot().fence_x)
}

fn Film.roll(edit self, ms: Int, pace: Pace?, step_ms: u16 = frame_ms) {
  for _ in 0..ms.ceil_div(step_ms) {
    @night.advance(step_ms, pace)
    if @shot().is_at_top() { @lookout = none }  // The page does this too, in state.advance.
    @record()
  }
}

fn Film.shows(self, at: Point) -> Bool { 0.0 < at.x < @stage.width and 0.0 < at.y < @stage.height }

// How far a sheep moved to get to this frame, if it's painted in both this and the one before.
fn Film.step_of(self, number: Int, frame: Int) -> F64? {
  (try @frames[frame].get(number)).distance_to(try @frames[frame - 1].get(number))
}

// A teleport is a step that's longer than those on both sides of it. With a frame for each
// millisecond, even a very short one stands out from the fastest sheep's run.
fn expect_no_teleports(film: Film) {
  for frame in 2..film.frames.size - 1 {
    // A sheep that's against the fence, or leaping to a spot that is, may go with it for a moment.
    fence_step = (film.fence_xs[frame] - film.fence_xs[frame - 1]).abs()
    for number, at in film.frames[frame] {
      if not film.shows(at) { continue }
      step = film.step_of(number, frame) else panic("a sheep came from nowhere")
      next = film.step_of(number, frame + 1) else panic("a sheep vanished")
      last = film.step_of(number, frame - 1) else next
      expect step < max(last, next) + fence_step + 1.0
    }
  }
}

// Each landed sheep is just right of the one before it, or at the left of the next row.
fn expect_counting_order(film: Film) {
  (shot, frame) = (film.shot(), film.frame())
  left = film.stage.pen_left + shot.sheep_width / 2.0
  var place = Point { x: left, y: shot.ground_y - shot.row_height / 2.0 }
  for number in 1..=film.night.landed_count() {
    if film.shows(place) or frame.has(number) { expect frame[number].distance_to(place) < 0.01 }
    place.x += shot.sheep_width
    if place.x > shot.fence_x { place = Point { x: left, y: place.y - shot.row_height } }
  }
}

fn expect_a_fair_scramble(take film: Film, wiggles: [Wiggle]) {
  film.roll(2, :stampede, step_ms: 1)
  for wiggle in wiggles {
    before = film.frame()
    match wiggle.move {
      :hold(tenths) => film.night.hold_fence(F64(tenths) / 10.0)
      :let_go => film.night.release_fence()
      :dial(chosen) => film.night.set_sign(Sign(3, 4, chosen))
    }

    for number, at in film.frame() {
      if film.shows(at) { expect at.distance_to(before[number]) < 0.000001 }
    }

    film.roll(wiggle.frames * frame_ms, wiggle.pace, step_ms: 1)
  }

  film.night.release_fence()
  film.roll(scramble_ms + 2, none, step_ms: 1)
  expect_no_teleports(film)
  expect_counting_order(film)
}

test "however the fence is moved, no sheep teleports on the screen, and all end up in order" (
  screen: Screen,
  width: Width,
  first_to_jump: Number,
  scrolled_to: Number?,
  wiggles: Wiggles,
) {
  set_time_limit(120s)
  lookout = scrolled_to.map(number => F64(number))
  expect_a_fair_scramble(
    Film(screen, stampede(width, first_to_jump - 1), lookout: lookout),
    wiggles,
  )
}

test "no sheep teleports when a fence that's pushing it turns back" {
  expect_a_fair_scramble(Film(:phone, stampede(13, 0)), [
    Wiggle { move: :hold(0), pace: none, frames: each(1..16) },
    Wiggle { move: :hold(105), pace: none, frames: 0 },
  ])
}

test "no sheep teleports when the fence swings away from where it was going to land" {
  expect_a_fair_scramble(Film(:low_laptop, stampede(4, 0)), [
    Wiggle { move: :hold(0), pace: none, frames: 4 },
    Wiggle { move: :let_go, pace: none, frames: 12 },
    Wiggle { move: :dial(19), pace: none, frames: 0 },
  ])
}

test "no sheep teleports for someone who has scrolled to just above the top" {
  film = Film(:laptop, stampede(19, 357), lookout: 147.0)
  expect_a_fair_scramble(film, [Wiggle { move: :hold(0), pace: none, frames: 0 }])
}

test "after any nudge, each sheep in the picture gets to its new place in small steps" {
  set_time_limit(120s)
  screen = Screen.all[each(0..Screen.all.size)]
  (head_start, lookout) = each<(Int, F64?)>((0, none), (950, none), (950, 400.0))
  for narrow in narrowest..widest {
    for (from, to) in [(narrow, narrow + 1), (narrow + 1, narrow)] {
      var film = Film(screen, stampede(from, head_start), lookout: lookout)
      film.night.set_sign(Sign(3, 4, to))
      film.roll(scramble_ms, :stampede)
      for frame in 1..film.frames.size {
        for number, at in film.frames[frame] {
          if film.shows(at) {
            expect at.distance_to(film.frames[frame - 1][number]) < small_step
          }
        }
      }

      expect_counting_order(film)
    }
  }
}

test "sheep in the air when the fence moves stay in the picture, and land in their new places" {
  set_time_limit(120s)
  screen = Screen.all[each(0..Screen.all.size)]
  (from, to) = each((9, 10), (3, 2), (19, 20), (2, 20), (20, 2))
  var film = Film(screen, stampede(from, each(0, 300)))
  start = film.night.heap.clock
  leapers = List.filled_by(14, i => film.night.landed_count() + 1 + i)
  expect leapers.last() == film.night.heap.sheep.size
  film.roll(2, :stampede, step_ms: 1)
  film.night.hold_fence(F64(to))
  film.roll(scramble_ms + 2, :stampede, step_ms: 1)
  for number in leapers {
    landing = film.night.heap.sheep[number - 1].jumped_at + leap_ms - start
    for frame in film.frames[..=landing] { expect film.shows(frame[number]) }
  }

  expect leapers.all(number => number <= film.night.landed_count())
  expect_no_teleports(film)
  expect_counting_order(film)
}
