import test_tabs { BrowserTab, css, wait }
import ../rules/motion { Point }
import ../rules/night { Night }
import ../rules/pattern { Sign }
import ../rules/pen { Number, Width }
import ../testing/chasing { Chase }
import ../testing/driving { open_paused }
import ../testing/looking { coat_at, letter_for, sheep_reach, stage_of }
import ../testing/sizes { Screen }
import ../testing/watching { Sight }

test "the hint is between the picture's sides, and above the heap however far that's scrolled" (
  screen: Screen,
  width: Width,
  count: Number,
  scrolled_to: Number?,
) {
  night = Night(Sign(3, 4, width), head_start: count)
  sight = Sight(screen, night, lookout: scrolled_to.map(number => F64(number)))
  hint = placing_of_hint(sight.shot, half_length)
  expect half_length * hint.size < hint.at.x < sight.shot.stage.width - half_length * hint.size
  for figure in sight.landed { expect hint.at.y + 28.0 * hint.size < figure.at.y }
}

// Whether there's gold along the line of its small letters.
fn shows_hint(tab: BrowserTab, shot: Shot) -> Bool {
  (hint, scale) = (placing_of_hint(shot, half_length), shot.stage.scale)
  colors = List.filled_by(60, i => {
    tab.color_at(css("canvas"), (hint.at.x + F64(i - 30)) * scale, hint.at.y * scale)
  })

  colors.count(color => letter_for(color) == "G") > 8
}

test "the hint shows until the fence has been used" with test_tabs {
  tab = open_paused("/?pen=3")
  shot = Shot(stage_of(tab), Night(Sign(3, 4, 3), head_start: 12))
  expect shows_hint(tab, shot)
  tab.click("The pen's fence")
  wait(200ms)
  expect not shows_hint(tab, shot)
}

test "the pen's dial leaves the hint, but a key on the fence sends it away for good"
    with test_tabs {
  set_time_limit(120s)
  tab = open_paused("/?pen=3")
  stage = stage_of(tab)
  tab.click("Increase the pen's width")
  wait(2s)
  expect shows_hint(tab, Shot(stage, Night(Sign(3, 4, 4), head_start: 12)))

  // That's back to a pen of 3, where the test above finds the hint.
  tab.press_in("The pen's fence", "left")
  wait(2s)
  expect tab.texts(css(".pen b")) == ["3"]
  expect not shows_hint(tab, Shot(stage, Night(Sign(3, 4, 3), head_start: 12)))
  tab.click("Start over")
  wait(400ms)
  expect not shows_hint(tab, Shot(stage, Night(Sign(3, 4, 3))))
}

test "where the hint is above the heap, leaping sheep pass in front of it" with test_tabs {
  set_time_limit(120s)
  var chase = Chase.open(Sign(3, 4, 9), Screen.phone.window), crossings = 0
  chase.set_pace(:stampede)
  for _ in 0..40 {
    chase.run(200)
    (hint, in_view) = (placing_of_hint(chase.shot(), half_length), chase.in_view())
    for i, figure in in_view {
      // This is about where `coat_at` looks, unless the sheep is in a somersault.
      (across, down) = (figure.at.x - hint.at.x, figure.at.y - 0.2 * figure.width - hint.at.y)
      is_over_it = across.abs() < half_length * hint.size and down.abs() < 24.0 * hint.size
      if not is_over_it or figure.tilt.abs() > 0.5 { continue }

      // Another sheep's legs or face would hide the wool, and are as dark as the hint.
      patch = Point { x: figure.at.x - 0.08 * figure.width, y: hint.at.y + down }
      if in_view[i + 1..].any(it => it.at.distance_to(patch) < sheep_reach * it.width) { continue }
      expect coat_at(chase.tab, chase.stage, figure) != " "
      crossings += 1
    }
  }

  expect crossings >= 3
}
