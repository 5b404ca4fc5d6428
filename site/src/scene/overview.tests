import ../rules/heap { scramble_ms }
import ../rules/night { Pace }
import ../rules/pattern { Sign }
import ../rules/pen { Width }
import ../testing/sizes { Screen }
import ../testing/visits { DialTurn, DialTurns }
import ../testing/whole_sign { area_of_sheep, expect_a_whole_sign, is_within }

fn sign_on(screen: Screen, night: Night) -> List<Figure> {
  Overview(screen.stage(), night).figures(night)
}

fn expect_below_the_ribbons(screen: Screen, sheep: [Figure]) {
  stage = screen.stage()
  below = Area {
    left: 0.0,
    top: ribbon_strip,
    width: stage.width,
    height: stage.height - ribbon_strip,
  }

  for figure in sheep {
    expect is_within(area_of_sheep(figure.at, figure.width), below)
  }
}

test "at dawn, at every width and on every screen, the thousand are on boards in counting order" {
  set_time_limit(120s)
  screen = Screen.all[each(0..Screen.all.size)]
  for width in narrowest..=widest {
    night = Night(Sign(3, 4, width), head_start: 1000)
    sheep = sign_on(screen, night)
    expect_a_whole_sign(Overview(screen.stage(), night).goal.frames(), sheep, width, 1000)
    expect_below_the_ribbons(screen, sheep)
  }
}

test "at every width, sheep are 18 pixels wide on a low laptop, and 8 on a phone" {
  (screen, least) = each((Screen.low_laptop, 18.0), (Screen.phone, 8.0))
  for width in narrowest..=widest {
    sheep = sign_on(screen, Night(Sign(3, 4, width), head_start: 1))
    expect sheep[0].width * screen.stage().scale >= least
  }
}

test "a sheep appears when the tally counts it, just where it will be at dawn" (
  screen: Screen,
  sign: Sign,
  first_to_jump: Number,
  pace: Pace,
) {
  at_dawn = sign_on(screen, Night(sign, head_start: 1000)).map(it => (it.at, it.width))
  var night = Night(sign, head_start: first_to_jump - 1)
  for _ in 0..4 {
    night.advance(650, pace)
    expect sign_on(screen, night).map(it => (it.at, it.width)) == at_dawn[..night.landed_count()]
  }
}

// In 20 ms, a sheep that's setting off right across the picture gets a thirtieth of the way.
fn expect_small_steps(screen: Screen, edit night: Night, steps: Int) {
  stage = screen.stage()
  var before = sign_on(screen, night)
  for _ in 0..steps {
    night.advance(20, :stampede)
    after = sign_on(screen, night)
    expect_below_the_ribbons(screen, after)
    for i, figure in before {
      expect (after[i].at.x - figure.at.x).abs() < stage.width / 30.0
      expect (after[i].at.y - figure.at.y).abs() < stage.height / 30.0
    }

    before = after
  }
}

fn expect_a_fair_journey(screen: Screen, take night: Night, turns: [DialTurn]) {
  for i, turn in turns {
    before = sign_on(screen, night)
    night.set_sign(Sign(3, 4, turn.width))
    for k, figure in sign_on(screen, night) {
      expect figure.at.distance_to(before[k].at) < 0.000001
      expect figure.width.is_near(before[k].width, 0.000001)
    }

    expect_small_steps(
      screen,
      edit night,
      if i < turns.size - 1 { turn.fiftieths } else { scramble_ms / 20 },
    )
  }

  at_rest = sign_on(screen, Night(night.sign(), head_start: night.landed_count()))
  expect sign_on(screen, night).map(it => (it.at, it.kick)) == at_rest.map(it => (it.at, it.kick))
}

test "however the width changes, no sheep teleports or leaves the picture, and all arrive on time" (
  screen: Screen,
  width: Width,
  count: Number,
  turns: DialTurns,
) {
  set_time_limit(120s)
  expect_a_fair_journey(screen, Night(Sign(3, 4, width), head_start: count), turns)
}

test "at dawn, a pen of 10 narrows twice in half a second" {
  expect_a_fair_journey(:low_laptop, Night(Sign(3, 4, 10), head_start: 1000), [
    DialTurn { width: 9, fiftieths: 25 },
    DialTurn { width: 8, fiftieths: 0 },
  ])
}
