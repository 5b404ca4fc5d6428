// Follows the view and the sheep through a skip to dawn.
import ../rules/heap { scramble_ms }
import ../rules/night { Pace }
import ../rules/pattern { Sign }
import ../rules/pen { Width, flock_size }
import ../testing/sizes { Screen }
import ../testing/visits { Stay }
import ../testing/watching { Sight, expect_a_smooth_view, expect_the_top_in_view, watch }
import ./overview { Overview }
import ./poses { pose_of }

// What has happened before the press. The fence may have moved, a few milliseconds ago or many.
data Evening { sign: Sign, first_to_jump: Number, pace: Pace?, new_width: Width?, ms_since: Stay }

fn Evening.night(self) -> Night {
  var night = Night(@sign, head_start: @first_to_jump - 1)
  night.advance(1100, @pace)
  if @new_width is some(width) { night.set_sign(Sign { ..@sign, width }) }
  night.advance(u16(@ms_since), @pace)
  night
}

test "a skip ends in the same view, poses, boasts and poster as a wait" (evening: Evening) {
  set_time_limit(120s)
  var skipped = evening.night(), waited = evening.night()
  skipped.skip_to_dawn()
  while not waited.is_over() { waited.advance(1000, :stampede) }
  skipped.advance(2000, evening.pace)
  waited.advance(2000, evening.pace)

  (seen, expected) = (Sight(:laptop, skipped), Sight(:laptop, waited))
  for number in 1..=flock_size {
    if not expected.shows(number) { continue }
    figure = seen.sheep(number) else panic("a sheep is missing")
    other = expected.sheep(number) else panic("a sheep that shows is painted")
    expect figure.coat == other.coat and figure.at.distance_to(other.at) < 0.5
  }

  for keeper in Keeper.all {
    expect boast_of(skipped, keeper) == boast_of(waited, keeper)
    expect pose_of(skipped, [], keeper) == pose_of(waited, [], keeper)
  }

  expect Poster(skipped) == Poster(waited)
}

test "the view is at the new top at once, and follows it through any scramble" (
  screen: Screen,
  evening: Evening,
) {
  set_time_limit(120s)
  var night = evening.night()
  night.skip_to_dawn()
  var sights: List<Sight> = [Sight(screen, night)]
  sights += watch(screen, edit night, scramble_ms + 100, evening.pace)
  expect sights.all(sight => sight.landed_count == flock_size)
  expect_the_top_in_view(sights)
  expect_a_smooth_view(sights)
  expect night.heap.is_settled()
}

test "a skip moves no landed sheep, for someone who has scrolled down or stepped back" (
  screen: Screen,
  evening: Evening,
  scrolled_to: Number,
) {
  set_time_limit(120s)
  before = evening.night()
  var after = copy before
  after.skip_to_dawn()

  stage = screen.stage()
  on_boards = Overview(stage, after).figures(after)
  for i, figure in Overview(stage, before).figures(before) { expect on_boards[i].at == figure.at }

  lookout = F64(scrolled_to % (before.landed_count() + 1))
  (earlier, later) =
    (Sight(screen, before, lookout: lookout), Sight(screen, after, lookout: lookout))
  if earlier.shot.is_at_top() { return }
  for figure in earlier.landed { expect later.sheep(figure.number)?.at == figure.at }
}

test "a held fence stays in the hand" {
  var night = Night(Sign(3, 4, 9))
  night.hold_fence(10.7)
  night.skip_to_dawn()
  night.advance(1000, none)
  expect night.heap.width == 11 and night.fence.is_near(10.7, 0.001)
}
