import ../rules/night { Pace }
import ../rules/pattern { Sign }
import ../rules/pen { Number, Width }
import ../testing/sizes { Screen }
import ../testing/visits { Viewings }
import ../testing/watching { Sight, expect_a_smooth_view, expect_the_top_in_view, watch }

test "whatever the paces, pauses and widths, the view follows the top smoothly" (
  screen: Screen,
  width: Width,
  first_to_jump: Number,
  viewings: Viewings,
) {
  set_time_limit(120s)
  var night = Night(Sign(3, 4, width), head_start: first_to_jump - 1)
  var sights: List<Sight> = [Sight(screen, night)]
  for viewing in viewings {
    if viewing.width is some(chosen) { night.hold_fence(F64(chosen) + 0.4) }
    if not viewing.is_held { night.release_fence() }
    sights += watch(screen, edit night, viewing.gaze.ms, viewing.pace)
  }

  expect_the_top_in_view(sights)
  expect_a_smooth_view(sights)
}

// The rows shown in each frame as the line starts, runs at its pace, and pauses.
fn rows_shown(screen: Screen, width: Width, count: Int, pace: Pace) -> List<F64> {
  var night = Night(Sign(3, 4, width), head_start: count)
  var sights = watch(screen, edit night, 2500, pace)
  sights += watch(screen, edit night, 1500, none)
  sights.map(sight => sight.rows_shown())
}

fn expect_as_many_rows_as_at_amble(screen: Screen, width: Width, count: Int, pace: Pace) {
  at_amble = rows_shown(screen, width, count, :amble).sorted()
  for rows in rows_shown(screen, width, count, pace) {
    expect at_amble[at_amble.size - 1] - 1.0 <= rows <= at_amble[0] + 1.0
  }
}

test "every pace shows as much of a tall heap as Amble, to within a row" (
  screen: Screen,
  width: Width,
  pace: Pace,
) {
  set_time_limit(120s)
  expect_as_many_rows_as_at_amble(screen, width, 600, pace)
}

test "a stampede into a pen of 4 shows as many rows as Amble, to within one" {
  expect_as_many_rows_as_at_amble(:low_laptop, 4, 400, :stampede)
}

test "a stampede into an empty pen of 2, a pause and then Amble never jerk the view" {
  screen = Screen.all[each(0..Screen.all.size)]
  var night = Night(Sign(3, 4, 2))
  var sights = watch(screen, edit night, each(3000, 3040, 3080, 3120), :stampede)
  sights += watch(screen, edit night, 2000, none)
  sights += watch(screen, edit night, 3000, :amble)
  expect_a_smooth_view(sights)
  expect_the_top_in_view(sights)
}

test "a stampede into a pen of 3 leaves the awning in view" {
  var night = Night(Sign(3, 4, 3), head_start: 12)
  sights = watch(:low_laptop, edit night, 20_000, :stampede)
  expect_the_top_in_view(sights)
  for sight in sights {
    on_right = sight.landed.filter(it => it.at.x > sight.shot.fence_x - sight.shot.sheep_width)
    expect on_right.size >= 2 and on_right.all(figure => figure.coat is :red | :gold)
  }
}

test "a stampede into a pen of 2 leaves the heap in view" {
  var night = Night(Sign(3, 4, 2), head_start: 8)
  expect_the_top_in_view(watch(each(Screen.laptop, Screen.phone), edit night, 20_000, :stampede))
}

test "moving the fence in a stampede leaves the heap in view" {
  (from, to) = each((9, 3), (20, 2), (2, 20))
  var night = Night(Sign(3, 4, from), head_start: 780)
  night.advance(2000, :stampede)
  night.set_sign(Sign(3, 4, to))
  expect_the_top_in_view(watch(:low_laptop, edit night, 2000, :stampede))
  expect night.heap.is_settled()
}

test "a stampede ends with a blue 1000 in view, alone on the top row" {
  var night = Night(Sign(3, 4, 3), head_start: 12)
  expect_the_top_in_view(watch(:low_laptop, edit night, 73_000, :stampede))
  sight = Sight(:low_laptop, night)
  top = sight.landed.sorted_by(figure => (figure.at.y, figure.at.x))
  expect top[..4].map(figure => "{figure.number} {figure.coat.name}")
    == ["1000 blue", "997 white", "998 white", "999 red"]
  expect top[0].at.x == top[1].at.x and top[0].at.y < top[1].at.y and top[1].at.y == top[3].at.y
}

test "sheep 1 stays in view for someone who has scrolled down in a stampede" {
  var night = Night(Sign(3, 4, 3), head_start: 12)
  night.advance(3000, :stampede)
  lookout = Sight(:low_laptop, night).shot.lookout_after(night, -5000.0)
  for _ in 0..50 {
    night.advance(100, :stampede)
    expect Sight(:low_laptop, night, lookout: lookout).shows(1)
  }

  expect_the_top_in_view([Sight(:low_laptop, night)])
}

test "dragging the fence doesn't lift the heap into the line" {
  var night = Night(Sign(3, 4, 3), head_start: 193)
  for width in each<List<Int>>([9, 5, 2, 2], [4, 5, 6, 7, 8, 9, 10, 9, 8, 7, 6, 5, 4, 3, 2]) {
    night.hold_fence(F64(width))
    expect_the_top_in_view(watch(:laptop, edit night, 100, none))
  }
}
