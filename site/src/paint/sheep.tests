// Every sheep wears its own number, wherever it is.
import test_tabs { css, wait }
import ../rules/night { Night }
import ../rules/pattern { Sign }
import ../testing/chasing { Chase }
import ../testing/digits { dots_on, expect_row, nearest_digit, read_number }
import ../testing/driving { open_page, open_paused, sharpen, stampede_for }
import ../testing/looking { coat_at, color_on, is_in_the_open, rows_in_picture, stage_of }
import ../testing/sizes { Screen }

with test_tabs

test "the first two rows wear 1 to 18" {
  set_time_limit(120s)
  tab = open_paused("/")
  sharpen(tab)
  rows = rows_in_picture(tab, 9, 36)
  expect_row(tab, rows[3], 1, 9)
  expect_row(tab, rows[2], 10, 18)

  // The reader goes by what's painted, and not by what it's told to expect.
  expect read_number(tab, stage_of(tab), rows[2][3], "18") == "13"
}

test "the second row's numerals begin with 10 and 11, even on a screen that isn't sharp" {
  tab = open_page()
  (stage, row) = (stage_of(tab), rows_in_picture(tab, 9, 36)[2])
  for i, digits in [[1, 0], [1, 1]] {
    dots = dots_on(".", "{10 + i}", (x, y) => color_on(tab, stage, row[i], x, y))
    expect dots.map(it => nearest_digit(it)) == digits
  }
}

test "the numbers go from two digits to three, and stay in order when the fence moves" {
  set_time_limit(120s)
  tab = open_paused("/")
  stampede_for(tab, 5s)
  sharpen(tab)
  rows = rows_in_picture(tab, 9, 106)
  expect_row(tab, rows[1], 91, 99)
  expect_row(tab, rows[0], 100, 106)
  tab.click("Increase the pen's width")
  wait(1600ms)
  expect_row(tab, rows_in_picture(tab, 10, 106)[0], 101, 106)
}

// Each digit has its own picture for each coat.
test "every digit can be read on red, on gold, on blue and on white" {
  set_time_limit(240s)
  (baker, barber, coat) = each((3, 11, "R"), (3, 3, "G"), (11, 3, "B"), (11, 11, "."))
  tab = open_paused("/?baker={baker}&barber={barber}")
  sharpen(tab)
  (stage, rows) = (stage_of(tab), rows_in_picture(tab, 9, 36))
  for number in 3..=30 by 3 {
    figure = rows[3 - (number - 1) / 9][(number - 1) % 9]
    expect coat_at(tab, stage, figure) == coat
    expect read_number(tab, stage, figure, "{number}") == "{number}"
  }
}

test "the last sheep wear 991 to 1000, and those far below still wear their own numbers" {
  set_time_limit(240s)
  tab = open_paused("/?pen=2")
  stampede_for(tab, 71s)
  tab.click("Awning")
  wait(1600ms)
  sharpen(tab)
  rows = rows_in_picture(tab, 9, 1000)
  expect_row(tab, rows[0], 1000, 1000)
  expect_row(tab, rows[1], 991, 999)

  // Each twelve rows down is 108 sheep back, so that sheep is where it was as the heap's top.
  row_pixels = (rows[1][0].at.y - rows[0][0].at.y) * stage_of(tab).scale
  for number in [892, 784, 676, 568, 460, 352, 244, 136] {
    tab.scroll_by(css("canvas"), 0.0, 12.0 * row_pixels)
    wait(400ms)
    expect_row(tab, rows_in_picture(tab, 9, number)[0], number, number)
  }
}

type Gait = walking | leaping | clambering | lying

fn gait_of(night: Night, figure: Figure) -> Gait {
  if figure.number > night.heap.sheep.size { return :walking }
  if figure.number > night.landed_count() { return :leaping }
  if figure.kick is none { :lying } else { :clambering }
}

// What a sheep is doing, and the number that's painted on it.
fn look_at(chase: Chase, number: Int) -> (Gait, Text) {
  figure =
    chase.in_view().first_where(it => it.number == number) else panic("that sheep isn't in view")
  (gait_of(chase.night, figure), read_number(chase.tab, chase.stage, figure, "{number}"))
}

test "sheep 38 wears 38 in the line, in the air, in its place and as it clambers" {
  set_time_limit(120s)
  var chase = Chase.open(Sign(3, 4, 9), Screen.laptop.window)
  chase.set_pace(:amble)
  chase.run(1400)
  expect look_at(chase, 38) == (:walking, "38")
  chase.run(1000)
  expect look_at(chase, 38) == (:leaping, "38")
  chase.run(1000)
  expect look_at(chase, 38) == (:lying, "38")
  chase.widen_the_pen()
  chase.run(1000)
  expect look_at(chase, 38) == (:clambering, "38")
}

test "throughout a scramble, every moving sheep that's in the open wears its own number" {
  set_time_limit(240s)
  var chase = Chase.open(Sign(3, 4, 9), Screen.laptop.window), seen = Set<(Gait, Int)>()
  chase.set_pace(:trot)
  chase.run(4000)
  chase.widen_the_pen()
  for _ in 0..7 {
    chase.run(200)
    in_view = chase.in_view()
    for i, figure in in_view {
      if figure.kick is none or not is_in_the_open(chase.stage, figure, in_view[i + 1..]) {
        continue
      }

      (gait, painted) = look_at(chase, figure.number)
      expect (gait, painted) == (gait, "{figure.number}")
      seen.add((gait, figure.number))
    }
  }

  // So that the test can't pass by finding them all hidden, it needs five sheep of each kind.
  for gait in [Gait.walking, :leaping, :clambering] { expect seen.count(it => it.0 == gait) >= 5 }
}
