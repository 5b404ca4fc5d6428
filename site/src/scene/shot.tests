import ../rules/pattern { Sign }
import ./watching { Screen, Sight, expect_the_top_in_view, watch }

test "a stampede into a pen of 3 leaves the awning in view" {
  var night = Night(Sign(3, 4, 3), head_start: 12)
  sights = watch(:low_laptop, edit night, 20_000, :stampede)
  expect_the_top_in_view(sights)
  for sight in sights {
    on_right = sight.landed.filter(it => it.at.x > sight.shot.fence_x - sight.shot.sheep_width)
    expect on_right.size >= 2 and on_right.all(figure => figure.coat is :red | :gold)
  }
}

test "a stampede into a pen of 2 leaves the heap in view" {
  var night = Night(Sign(3, 4, 2), head_start: 8)
  expect_the_top_in_view(watch(each(Screen.laptop, Screen.phone), edit night, 20_000, :stampede))
}

test "moving the fence in a stampede leaves the heap in view" {
  (from, to) = each((9, 3), (20, 2), (2, 20))
  var night = Night(Sign(3, 4, from), head_start: 780)
  night.advance(2000, :stampede)
  night.set_sign(Sign(3, 4, to))
  expect_the_top_in_view(watch(:low_laptop, edit night, 2000, :stampede))
  expect night.heap.is_settled()
}

test "a stampede ends with a blue 1000 in view, alone on the top row" {
  var night = Night(Sign(3, 4, 3), head_start: 12)
  expect_the_top_in_view(watch(:low_laptop, edit night, 73_000, :stampede))
  sight = Sight(:low_laptop, night)
  top = sight.landed.sorted_by(figure => (figure.at.y, figure.at.x))
  expect top[..4].map(figure => "{figure.number} {figure.coat.name}")
    == ["1000 blue", "997 white", "998 white", "999 red"]
  expect top[0].at.x == top[1].at.x and top[0].at.y < top[1].at.y and top[1].at.y == top[3].at.y
}

test "sheep 1 stays in view for someone who has scrolled down in a stampede" {
  var night = Night(Sign(3, 4, 3), head_start: 12)
  night.advance(3000, :stampede)
  lookout = Sight(:low_laptop, night).shot.lookout_after(night, -5000.0)
  for _ in 0..50 {
    night.advance(100, :stampede)
    expect Sight(:low_laptop, night, lookout: lookout).shows(1)
  }

  expect_the_top_in_view([Sight(:low_laptop, night)])
}
