// Lists the sheep of the close view, and poses each, so that painting has nothing left to decide.
import math
import ../rules/heap { Sheep, leap_ms, middle_of }
import ../rules/motion { Point, hops, mix, progress, quirk }
import ../rules/night { Night, gap }
import ../rules/pen { Number, flock_size, place_of }
import ./figures { Figure, clambering_kick, resting_mood, resting_tilt, with_blinks }
import ./leaps { point_of_leap }
import ./shot { Shot }

const walker_width = 58.0
const flinch_ms = 380

spec fn times_drawn(drawn: [Figure], number: Int) -> Int {
  drawn.count(figure => figure.number == number)
}

spec fn is_in_place(figure: Figure, night: Night, shot: Shot) -> Bool {
  identical(figure.at, shot.locate(middle_of(place_of(figure.number, night.heap.width))))
}

// Every sheep in view, from the back to the front.
pub fn figures_in_view(night: Night, shot: Shot) -> List<Figure> {
  claim every number: Int { times_drawn(result, number) <= 1 }
  claim every figure in result { figure.coat == night.coat_of(figure.number) }
  claim every walker in walkers(night, shot) {
    any figure in result { identical(figure, walker) }
  }

  // A sheep in the air is always drawn. A landed one is drawn at its spot, if that's in the
  // picture.
  claim every sheep in night.heap.sheep {
    at = shot.locate(night.heap.spot_of(sheep))
    if night.heap.clock < sheep.jumped_at + leap_ms {
      any figure in result { figure.number == sheep.number }
    } else if -shot.row_height < at.y < shot.stage.height + shot.row_height {
      any figure in result { figure.number == sheep.number and identical(figure.at, at) }
    }
  }

  // A sheep that's lying down is exactly in its place. Anywhere else, it has to use its legs.
  claim every figure in result {
    if figure.kick is none { is_in_place(figure, night, shot) }
  }

  // Once the heap has settled, each sheep that has landed lies down.
  claim every figure in result {
    if night.heap.is_settled() and figure.number <= night.landed_count() { figure.kick is none }
  }

  var lying = List<Figure>(), moving = walkers(night, shot)

  // A face is at the top right, so this order leaves each one clear of its neighbors' wool.
  for i, sheep in reverse night.heap.sheep {
    invariant every number: Int {
      times_drawn(lying, number) + times_drawn(moving, number) <= if number > i { 1 } else { 0 }
    }

    invariant every figure in lying { figure.coat == night.coat_of(figure.number) }
    invariant every figure in moving { figure.coat == night.coat_of(figure.number) }
    invariant every figure in moving { figure.kick is not none }
    invariant every figure in lying { is_in_place(figure, night, shot) }

    at = shot.locate(night.heap.spot_of(sheep))
    age = night.heap.clock - sheep.jumped_at
    if age < leap_ms {
      moving.push(leaper(night, shot, sheep.number, at, progress(age, leap_ms)))
    } else if -shot.row_height < at.y < shot.stage.height + shot.row_height {
      figure = lodger(night, shot, sheep, at)
      if figure.kick is none { lying.push(figure) } else { moving.push(figure) }
    }
  }

  lying + moving
}

// The sheep that are still in the line.
fn walkers(night: Night, shot: Shot) -> List<Figure> {
  claim every i in 0..result.size { result[i].number == night.heap.sheep.size + 1 + i }
  claim every figure in result { figure.kick is not none }
  claim every figure in result { figure.coat == night.coat_of(figure.number) }
  claim every number: Int {
    times_drawn(result, number) <= if number > night.heap.sheep.size { 1 } else { 0 }
  }

  // The line goes back to the last of the flock, or else to the edge of the picture.
  spec next = night.heap.sheep.size + result.size + 1
  claim every number: Number {
    if number == next {
      shot.stage.line_x(night.distance_to_jump(number)) < -walker_width
    }
  }

  var line = List<Figure>()
  for number in night.heap.sheep.size + 1..=flock_size {
    distance = night.distance_to_jump(number)
    x = shot.stage.line_x(distance)
    if x < -walker_width { break }
    gait = (F64(distance) / F64(gap) * 4.7).sin()
    line.push(Figure {
      number,
      coat: night.coat_of(number),
      at: Point { x, y: shot.walking_y() - 5.0 * gait.abs() },
      width: walker_width,
      mood: with_blinks(:calm, number, night.heap.clock),
      tilt: 0.05 * gait,
      kick: 0.5 * gait,
    })
  }

  line
}

// A sheep that's `share` of the way through its leap over the fence.
fn leaper(night: Night, shot: Shot, number: Number, goal: Point, share: F64) -> Figure {
  somersault = if quirk(number, 2) < 0.12 { math.tau * share } else { 0.0 }
  Figure {
    number,
    coat: night.coat_of(number),
    at: point_of_leap(shot, number, goal, share),
    width: mix(walker_width, shot.sheep_width, share),
    mood: if share < 0.6 { :gleeful } else { :startled },
    tilt: somersault - 0.45 * (share * math.tau).sin(),
    kick: 1.1 * hops(share),
  }
}

// A sheep that has landed, and is either lying in its place or clambering to a new one.
fn lodger(night: Night, shot: Shot, sheep: Sheep, at: Point) -> Figure {
  (number, clock) = (sheep.number, night.heap.clock)
  coat = night.coat_of(number)
  load = (night.landed_count() - number) / night.heap.width
  mood = with_blinks(resting_mood(number, coat, load), number, clock)
  breath = 0.015 * (F64(clock) / 520.0 + 9.0 * quirk(number, 3)).sin()
  flinch = hops(progress(night.since_repainted(number) else flinch_ms, flinch_ms))
  lying = Figure {
    number,
    coat,
    at,
    width: shot.sheep_width * (1.0 + 0.2 * flinch),
    mood: if flinch > 0.0 { :startled } else { mood },
    glint: if coat == :gold { hops(progress((clock + number * 613) % 2200, 700)) } else { 0.0 },
    tilt: resting_tilt(number),
    squash: breath + 0.22 * hops(progress(clock - sheep.jumped_at - leap_ms, 220)),
  }

  if not night.heap.is_clambering(sheep) { return lying }
  Figure {
    ..lying,
    mood: :startled,
    tilt: lying.tilt + (quirk(number, 5) - 0.5) * night.heap.bounce_of(sheep),
    kick: clambering_kick(number, clock),
  }
}
