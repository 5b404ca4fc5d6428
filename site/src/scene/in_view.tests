import ../rules/night { Pace }
import ../rules/pattern { Sign }
import ../testing/sizes { assorted_stages, plain_stage }

test "the sheep in view read like a page from the bottom up" (sign: Sign, count: Number) {
  night = Night(sign, head_start: count)
  for stage in assorted_stages {
    shot = Shot(stage, night)
    lying = figures_in_view(night, shot).filter(figure => figure.kick is none)
    seen = lying.sorted_by(figure => (-figure.at.y, figure.at.x))
    for i, figure in seen {
      expect figure.number == count - seen.size + 1 + i
      expect figure.coat == sign.counts.coat_of(figure.number)
      expect stage.pen_left < figure.at.x < shot.fence_x
    }

    // Only sheep that are below the screen are left out, and the top of the heap is in view.
    expect seen[0].number == 1 or seen[0].at.y > stage.height - 0.001
    expect stage.lane_y < seen[seen.size - 1].at.y < stage.floor_y()
  }
}

test "no sheep is drawn twice or dropped as it goes from the line to the air to the heap" {
  var night = Night(Sign(3, 4, 9))
  for frame in 0..200 {
    night.advance(16, :stampede)
    if frame % 30 == 0 { night.hold_fence(F64(8 + frame % 7)) }
    numbers =
      figures_in_view(night, Shot(plain_stage, night)).map(figure => Int(figure.number)).sorted()
    expect numbers.size > night.heap.sheep.size + 5
    expect numbers == List.filled_by(numbers.size, i => i + 1)
  }
}

test "someone who has scrolled down still sees the same sheep after the fence moves" (
  width: pen.Width,
) {
  var night = Night(Sign(3, 4, 9), head_start: 900)
  night.hold_fence(F64(width))
  for _ in 0..15 {
    night.advance(100, :trot)
    expect figures_in_view(night, Shot(plain_stage, night, lookout: 400.0))
      .any(figure => figure.number == 405)
  }
}

test "a new count startles just the sheep whose color changes" {
  var night = Night(Sign(3, 4, 9), head_start: 9)
  night.set_sign(Sign(2, 4, 9))
  night.advance(100, none)
  startled =
    figures_in_view(night, Shot(plain_stage, night)).filter(figure => figure.mood == :startled)
  expect startled.map(figure => Int(figure.number)).sorted() == [2, 3, 4, 8, 9]
}

test "sheep that are still in the air squash nobody" (sign: Sign, pace: Pace, ms: u8) {
  var night = Night(sign, head_start: 40)
  night.advance(2000 + u16(ms), pace)
  landed = night.landed_count()
  for figure in figures_in_view(night, Shot(plain_stage, night)) {
    if landed - sign.width < figure.number <= landed {
      expect figure.mood is :calm | :nosy | :smug | :blinking
    }
  }
}

test "a sheep whose new place is straight above its old one clambers too" {
  var night = Night(Sign(3, 4, 4), head_start: 8)
  night.hold_fence(2.0)
  night.advance(each(100, 1000), none)
  lying = figures_in_view(night, Shot(plain_stage, night)).filter(figure => figure.kick is none)
  expect lying.map(figure => Int(figure.number)).sorted() == [1, 2]
}
