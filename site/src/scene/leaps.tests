// The three rules that the arcs were chosen for: sheep come in over the fences, stay clear of the
// ribbons' letters, and seldom hide each other's numbers.
import test_tabs { BoundingBox }
import ../rules/night { Night, Pace }
import ../rules/pattern { Sign }
import ../rules/pen { Width, narrowest, widest }
import ../testing/boasting { all_boasts, boxes_of_letters }
import ../testing/looking { sheep_reach }
import ../testing/sizes {
  CanvasSide, RibbonStageIndex, Screen, ribbon_stages, tall_stages, wide_to_tall_stages,
}
import ../testing/visits { Drags, PaceChange, PaceChanges }
import ../testing/watching { frame_ms, stampede }
import ./figures { Figure }
import ./flying { placing_of }
import ./in_view { figures_in_view }
import ./stage { Stage }

// Once a leaper's middle is lower than the fences' tops, it has to be between them. These
// numbers are the test's own, as a check on where the page puts its fences.
fn is_over_or_inside(at: Point, shot: Shot) -> Bool {
  at.y < shot.lane_y + 10.0 or shot.stage.pen_left - 12.0 < at.x < shot.fence_x + 16.0
}

// The sheep that come in through a fence, of those up to `last` that have yet to land.
fn gatecrashers(stage: Stage, take night: Night, last: Number, pace: Pace) -> List<Int> {
  var found = Set<Int>(), frames_in_the_air = Map<Int, Int>()
  first = night.heap.sheep.size + 1
  while night.landed_count() < last {
    night.advance(8, pace)
    shot = Shot(stage, night)
    for figure in figures_in_view(night, shot) {
      if not (night.landed_count() < figure.number <= min(night.heap.sheep.size, last)) { continue }
      frames_in_the_air.get_or_insert(figure.number, 0) += 1
      if not is_over_or_inside(figure.at, shot) { found.add(figure.number) }
    }
  }

  for number in first..=last { expect frames_in_the_air[number] == 1000 / 8 }
  List.filled_by(last, i => i + 1).filter(number => found.has(number))
}

test "on a laptop, sheep pour into a pen of 2 over its fences, and take a second each" {
  stage = Screen.low_laptop.stage()
  expect gatecrashers(stage, Night(Sign(3, 4, 2), head_start: 8), 38, :trot) == []
  expect gatecrashers(stage, Night(Sign(3, 4, 2)), 100, :stampede) == []
}

test "on a phone and in a tall window, sheep pour into a pen of 9 over its fences" {
  stage = each(Screen.phone.stage(), tall_stages[0])
  expect gatecrashers(stage, Night(Sign(3, 4, 9), head_start: 36), 66, :trot) == []
}

test "in any window, at any width and pace, every sheep enters the pen from above" (
  across: CanvasSide,
  down: CanvasSide,
  width: Width,
  first_to_jump: Number,
  scrolled_to: Number?,
  changes: PaceChanges,
) {
  set_time_limit(120s)
  (stage, lookout) = (Stage(F64(across), F64(down)), scrolled_to.map(number => F64(number)))
  var night = Night(Sign(3, 4, width), head_start: first_to_jump - 1)
  for change in [PaceChange { pace: :stampede, stay: 1500 }] + changes {
    for _ in 0..change.stay / frame_ms {
      night.advance(frame_ms, change.pace)
      shot = Shot(stage, night, lookout: lookout)
      for figure in figures_in_view(night, shot) { expect is_over_or_inside(figure.at, shot) }
    }
  }
}

test "a stampede enters a low heap's pen or a risen one's from above, in pictures of every shape" {
  set_time_limit(240s)
  stage = wide_to_tall_stages[each(0..wide_to_tall_stages.size)]
  for width in narrowest..=widest {
    for head_start in [0, 3 * width, 20 * width] {
      last = head_start + 3 * max(width, 8)
      expect gatecrashers(stage, Night(Sign(3, 4, width), head_start: head_start), last, :stampede)
        == []
    }
  }
}

// A dozen sheep in a row try each of the arcs.
test "every arc comes in over the fences, to either side of any pen, however far down the heap is" {
  set_time_limit(240s)
  stage = wide_to_tall_stages[each(0..wide_to_tall_stages.size)]
  for width in narrowest..=widest {
    shot = Shot(stage, Night(Sign(3, 4, width)))
    for x in [stage.pen_left + shot.sheep_width / 2.0, shot.fence_x - shot.sheep_width / 2.0] {
      var drop = 28.0 + shot.row_height / 2.0
      while shot.lane_y + drop < stage.height {
        for number in 1..=12 {
          for percent in 0..100 {
            goal = Point { x, y: shot.lane_y + drop }
            expect is_over_or_inside(point_of_leap(shot, number, goal, F64(percent) / 100.0), shot)
          }
        }

        drop *= 1.25
      }
    }
  }
}

fn touches(figure: Figure, box: BoundingBox) -> Bool {
  nearest = Point {
    x: figure.at.x.clamp(box.x, box.x + box.width),
    y: figure.at.y.clamp(box.y, box.y + box.height),
  }

  nearest.distance_to(figure.at) < sheep_reach * figure.width
}

// This goes by all twelve boasts, whichever are flying.
fn expect_clear_letters(stage: Stage, edit night: Night, ms: Int, pace: Pace?) {
  boxes = all_boasts.flat_map(it => boxes_of_letters(it, placing_of(it, Shot(stage, night))))
  left = boxes.map(box => box.x).sorted()[0]
  for _ in 0..ms / frame_ms {
    night.advance(frame_ms, pace)
    nearby = figures_in_view(night, Shot(stage, night))
      .filter(it => it.at.y <= stage.lane_y and it.at.x + it.width >= left)
    expect nearby.filter(it => boxes.any(box => touches(it, box))).map(it => it.number) == []
  }
}

test "in a picture of any shape, no leap touches a letter of any boast, in a pen of any width" {
  set_time_limit(240s)
  stage = ribbon_stages[each(0..ribbon_stages.size)]
  for width in narrowest..=widest {
    for (head_start, pace, ms) in [
      (0, Pace.stampede, 3000),
      (300, :stampede, 6000),
      (300, :trot, 21_000),
    ] {
      var night = Night(Sign(3, 4, width), head_start: head_start)
      expect_clear_letters(stage, edit night, ms, pace)
    }
  }
}

test "ten seconds of a stampede leave the boasts clear in tall windows and on a phone too" {
  set_time_limit(120s)
  width = each(3, 9, 12)
  for stage in tall_stages + [Screen.phone.stage(), Screen.low_laptop.stage()] {
    var night = Night(Sign(3, 4, width), head_start: 4 * width)
    expect_clear_letters(stage, edit night, 10_000, :stampede)
  }
}

test "in any window, no sheep touches a letter however the fence and the pace change" (
  index: RibbonStageIndex,
  width: Width,
  first_to_jump: Number,
  drags: Drags,
) {
  set_time_limit(120s)
  var night = Night(Sign(3, 4, width), head_start: first_to_jump - 1)
  night.advance(1500, :stampede)
  for drag in drags {
    night.hold_fence(F64(drag.width))
    expect_clear_letters(ribbon_stages[index], edit night, drag.stay, drag.pace)
  }
}

// The places of those in the air are then high above the heap, and draw their leaps upward.
test "no sheep touches a letter when a stampede's pen of 2 is flung wide open and shut" {
  set_time_limit(120s)
  stage = each(Stage(1280.0, 1062.0), Stage(780.0, 680.0))
  for delay in 0..20 {
    var night = Night(Sign(3, 4, 2), head_start: 900)
    night.advance(u16(1200 + 16 * delay), :stampede)
    for (span, ms) in [(20.0, 320), (2.0, 736), (20.0, 640)] {
      night.hold_fence(span)
      expect_clear_letters(stage, edit night, ms, :stampede)
    }
  }
}

fn overlap(one: (F64, F64), other: (F64, F64)) -> F64 {
  max(min(one.1, other.1) - max(one.0, other.0), 0.0)
}

// The share of one sheep's numerals that's behind another's wool.
fn share_hidden(back: Figure, front: Figure) -> F64 {
  across = overlap(
    (back.at.x - 0.45 * back.width, back.at.x + 0.25 * back.width),
    (front.at.x - 0.52 * front.width, front.at.x + 0.52 * front.width),
  )
  down = overlap(
    (back.at.y - 0.12 * back.width, back.at.y + 0.24 * back.width),
    (front.at.y - 0.42 * front.width, front.at.y + 0.42 * front.width),
  )
  across * down / (0.7 * 0.36 * back.width * back.width)
}

// They all leave one spot and land side by side, so some have to cross.
test "in a stampede, nine in ten of the sheep in the air show their numerals, and all are in view" {
  set_time_limit(120s)
  stages = Screen.all.map(screen => screen.stage()) + tall_stages + wide_to_tall_stages
  stage = stages[each(0..stages.size)]
  head_start = each(0, 200)
  for width in narrowest..=widest {
    var night = stampede(width, head_start), seen = 0, hidden = 0
    for _ in 0..100 {
      night.advance(47, :stampede)
      leapers = figures_in_view(night, Shot(stage, night))
        .filter(it => night.landed_count() < it.number <= night.heap.sheep.size)
      for i, figure in leapers {
        half = figure.width / 2.0
        expect half < figure.at.x < stage.width - half and half < figure.at.y
        seen += 1
        if leapers[i + 1..].sum(front => share_hidden(figure, front)) > 0.2 { hidden += 1 }
      }
    }

    // Beside the shops, a pen of 2 has the largest sheep and leaves them no room to swing out.
    one_in = if width == 2 and not stage.is_upright { 5 } else { 10 }
    expect one_in * hidden < seen
  }
}
