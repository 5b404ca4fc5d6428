// Reads the whole sign back from the canvas.
import test_tabs { BrowserTab, wait }
import ../rules/pattern { Sign }
import ../scene/figures { Figure }
import ../testing/chasing { Chase }
import ../testing/digits { is_ink, nearest_digit, sample_dots }
import ../testing/driving { open_paused, stampede_to_dawn, step_back_in, tally_of }
import ../testing/looking { coat_at, coat_by_arithmetic, coats_up_to, color_on, stage_of }
import ../testing/whole_sign { coats_on_boards, places_on }

with test_tabs

fn has_numerals(tab: BrowserTab, stage: Stage, place: Figure) -> Bool {
  coat = coat_at(tab, stage, place)
  List
    .filled_by(40, i => (F64(i % 8) * 4.0 - 18.0, F64(i / 8) * 4.0))
    .any(((x, y)) => is_ink(color_on(tab, stage, place, x, y), coat))
}

// This needs three of the canvas's pixels to each of the page's.
fn read_small_number(tab: BrowserTab, stage: Stage, place: Figure) -> Text {
  (coat, size) = (coat_at(tab, stage, place), "{place.number}".size)
  pixels = 3.0 * stage.scale * place.width
  step = (0.265 * pixels).round() / pixels * 100.0 * (if size == 4 { 0.85 } else { 1.0 })
  var number = ""
  for i in 0..size {
    middle = (F64(i) + 0.5 - F64(size) / 2.0) * step - 4.0
    dots = sample_dots((x, y) => {
      (across, down) = (middle + x * step / 23.0, 6.0 + (y + 16.0) * 1.135)
      is_ink(color_on(tab, stage, place, across, down), coat)
    })

    number.add("{nearest_digit(dots)}")
  }

  number
}

test "the zigzags show at dawn on a low laptop, with a number on every sheep" {
  set_time_limit(240s)
  tab = open_paused("/?baker=6&barber=7&pen=13")
  stampede_to_dawn(tab)
  step_back_in(tab, :low_laptop)
  (stage, places, coats) = (stage_of(tab), places_on(tab, 13), coats_on_boards(tab, 13))
  expect coats == coats_up_to(1000, Sign(6, 7, 13))
  expect "RBG.".bytes.map(letter => coats.bytes.count(it => it == letter)) == [143, 119, 23, 715]
  expect places.filter(it => not has_numerals(tab, stage, it)).map(it => it.number) == []

  tab.resize(1366, 650, pixel_ratio: 3.0)
  wait(400ms)
  for number in List.filled_by(28, i => 1 + 37 * i) + List.filled_by(23, i => 42 + 42 * i) {
    expect read_small_number(tab, stage, places[number - 1]) == "{number}"
  }
}

test "a pen of 2 shows all thousand on a phone" {
  set_time_limit(240s)
  tab = open_paused("/?pen=2")
  stampede_to_dawn(tab)
  step_back_in(tab, :phone)
  expect coats_on_boards(tab, 2) == coats_up_to(1000, Sign(3, 4, 2))
}

test "sheep 37 appears on top of 28 when the tally says 37, and no sooner" {
  set_time_limit(120s)
  tab = open_paused("/")
  tab.click("Step back")
  places = places_on(tab, 9)
  expect places[36].at.x == places[27].at.x and places[36].at.y < places[27].at.y
  tab.click("Amble")
  for (time, tally) in [(200ms, 36), (1790ms, 36), (20ms, 37)] {
    wait(time)
    expect tally_of(tab) == tally
    expect coats_on_boards(tab, 9) == coats_up_to(tally, Sign(3, 4, 9))
  }
}

test "after two quick nudges at dawn, the sheep travel to boards that are 8 wide" {
  set_time_limit(240s)
  tab = open_paused("/?pen=10")
  stampede_to_dawn(tab)
  step_back_in(tab, :low_laptop)
  var chase = Chase(tab, Sign(3, 4, 10), 1000)
  stage = chase.stage
  for (width, tenths) in [(9, 5), (8, 13)] {
    chase.narrow_the_pen()
    for _ in 0..tenths {
      chase.run(100)

      // Each is painted where it has got to, unless one with a lower number is in front of it.
      flock = Overview(stage, chase.night).figures(chase.night)
      in_the_open = flock.filter(it => {
        flock[..it.number - 1].all(other => other.at.distance_to(it.at) > 0.95 * it.width)
      })

      for figure in in_the_open {
        expect coat_at(tab, stage, figure) == coat_by_arithmetic(Sign(3, 4, width), figure.number)
        expect has_numerals(tab, stage, figure)
      }

      expect in_the_open.size >= 3
    }
  }

  expect coats_on_boards(tab, 8) == coats_up_to(1000, Sign(3, 4, 8))
}
