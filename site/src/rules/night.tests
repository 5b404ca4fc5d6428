fn run(edit night: Night, ms: Int, pace: Pace?) {
  for _ in 0..ms / 10 { night.advance(10, pace) }
}

test "sheep jump at the pace, and land a second later" {
  var night = Night(Sign(3, 4, 9))
  run(edit night, 5010, :trot)
  expect (night.heap.sheep.size, night.landed_count()) == (15, 12)
  run(edit night, 5000, none)
  expect (night.heap.sheep.size, night.landed_count()) == (15, 15)
}

test "the twelfth sheep turns red at the baker's window, and gold at the barber's" {
  var night = Night(Sign(3, 4, 9))
  run(edit night, 7490, :amble)
  expect night.coat_of(12) == :white
  run(edit night, 10, :amble)
  expect night.coat_of(12) == :red
  run(edit night, 2990, :amble)
  expect night.coat_of(12) == :red
  run(edit night, 10, :amble)
  expect night.coat_of(12) == :gold
}

test "a held fence stays with the hand, and snaps to a whole width when it's let go" {
  var night = Night(Sign(3, 4, 9))
  night.hold_fence(10.7)
  run(edit night, 1000, none)
  expect night.heap.width == 11 and night.fence.is_near(10.7, 0.001)
  night.release_fence()
  run(edit night, 1000, none)
  expect night.fence.is_near(11.0, 0.001)
}

test "the fence stops at its limits" {
  var night = Night(Sign(3, 4, 9))
  for (span, width) in [(-50.0, 2), (1e9, 20)] {
    night.hold_fence(span)
    run(edit night, 2000, none)
    expect night.heap.width == width and night.fence.is_near(F64(width), 0.001)
  }
}

test "the night is over when the thousandth sheep has landed" {
  var night = Night(Sign(3, 4, 9), head_start: 999)
  run(edit night, 1990, :amble)
  expect not night.is_over()
  run(edit night, 10, :amble)
  expect night.is_over()
}

test "sheep jump one at a time even in a long frame" {
  var night = Night(Sign(3, 4, 9))
  start = night.heap.clock
  night.advance(250, :stampede)
  expect night.heap.sheep.map(sheep => sheep.jumped_at - start) == [72, 143, 215]
}
