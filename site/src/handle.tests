import test_tabs { BrowserTab, css, wait }
import ./looking { coats_in_row, open_street, stage_of }

with test_tabs

const fence = "The pen's fence"

fn width_shown(tab: BrowserTab) -> Text { tab.texts(css(".pen b")).join("") }

fn pixels_between(tab: BrowserTab, from: F64, to: F64) -> F64 {
  stage = stage_of(tab)
  (stage.fence_x(to) - stage.fence_x(from)) * stage.scale
}

// Takes hold of the fence, which starts at 9, and doesn't let go.
fn pull_to(tab: BrowserTab, span: F64) {
  tab.point_at(fence, 24.0, 100.0)
  tab.pointer_down()
  tab.point_at(fence, 24.0 + pixels_between(tab, 9.0, span), 100.0)
}

test "the fence follows a drag, and the sheep take time to reach their new places" {
  set_time_limit(120s)
  tab = open_street()
  tab.resize(each(1280, 420), 800)
  wait(200ms)
  start = tab.bounding_box(fence).x
  pull_to(tab, 11.7)
  wait(200ms)
  expect width_shown(tab) == "12"
  expect coats_in_row(tab, 1, 12) != "..RB.R.BR..G"
  wait(2s)
  expect (tab.bounding_box(fence).x - start).is_near(pixels_between(tab, 9.0, 11.7), 2.0)
  tab.pointer_up()
  wait(1s)
  expect (tab.bounding_box(fence).x - start).is_near(pixels_between(tab, 9.0, 12.0), 2.0)
  for row in 0..3 { expect coats_in_row(tab, row, 12) == "..RB.R.BR..G" }
}

test "Escape puts the fence back" {
  tab = open_street()
  pull_to(tab, 5.0)
  expect width_shown(tab) == "5"
  tab.press("escape")
  tab.pointer_up()
  expect width_shown(tab) == "9"
}

test "each arrow key moves the fence by one sheep, however quickly they come" {
  tab = open_street()
  tab.resize(each(1280, 360), 800)
  tab.focus(fence)
  for (key, width) in [
    ("right", "10"), ("right", "11"), ("home", "2"), ("left", "2"), ("right", "3"), ("end", "20"),
    ("right", "20"), ("left", "19"),
  ] {
    tab.press(key)
    expect width_shown(tab) == width
  }
}

test "an interrupted touch puts the fence back too" {
  tab = open_street()
  start = tab.bounding_box(fence).x
  tab.finger_down(fence, 24.0, 100.0)
  tab.finger_move(fence, 24.0 + pixels_between(tab, 9.0, 6.4), 100.0)
  expect width_shown(tab) == "6"
  tab.cancel_touch()
  wait(2s)
  expect width_shown(tab) == "9"
  expect tab.bounding_box(fence).x == start
}

test "moving the fence on a tablet doesn't resize the picture" {
  tab = open_street()
  tab.resize(768, 1024)
  before = tab.bounding_box(css("canvas"))
  pull_to(tab, 12.0)
  expect width_shown(tab) == "12"
  expect tab.bounding_box(css("canvas")) == before
}

test "stepping back lets go of a fence that's held between two widths" {
  tab = open_street()
  start = tab.bounding_box(fence).x
  pull_to(tab, 11.7)
  tab.press_in("Step back", "enter")
  tab.pointer_up()
  tab.press_in("Step back", "enter")
  wait(1s)
  expect (tab.bounding_box(fence).x - start).is_near(pixels_between(tab, 9.0, 12.0), 2.0)
}
