import test_tabs { BoundingBox, BrowserTab, css, wait }
import ./rules/night { Night }
import ./rules/pattern { Sign }
import ./scene/flying { placing_of }
import ./scene/shot { Shot }
import ./testing/boasting { lettering_in_pixels, read_ribbons_at }
import ./testing/digits { expect_row }
import ./testing/driving { open_page, skip_to_dawn }
import ./testing/looking { coats_in_row, rows_in_picture, stage_of }
import ./testing/sizes { mouse_windows, touch_windows }

with test_tabs

const fence = "The pen's fence"
const to_top = "Back to the top"

fn width_shown(tab: BrowserTab) -> Text { tab.texts(css(".pen b")).join("") }

fn pixels_between(tab: BrowserTab, from: F64, to: F64) -> F64 {
  stage = stage_of(tab)
  (stage.fence_x(to) - stage.fence_x(from)) * stage.scale
}

// Takes hold of the fence, which starts at 9, and doesn't let go.
fn pull_to(tab: BrowserTab, span: F64) {
  tab.point_at(fence, 24.0, 100.0)
  tab.pointer_down()
  tab.point_at(fence, 24.0 + pixels_between(tab, 9.0, span), 100.0)
}

test "the fence follows a drag, and the sheep take time to reach their new places" {
  set_time_limit(120s)
  tab = open_page()
  tab.resize(each(1280, 420), 800)
  wait(200ms)
  start = tab.bounding_box(fence).x
  pull_to(tab, 11.7)
  wait(200ms)
  expect width_shown(tab) == "12"
  expect coats_in_row(tab, 1, 12) != "..RB.R.BR..G"
  wait(2s)
  expect (tab.bounding_box(fence).x - start).is_near(pixels_between(tab, 9.0, 11.7), 2.0)
  tab.pointer_up()
  wait(1s)
  expect (tab.bounding_box(fence).x - start).is_near(pixels_between(tab, 9.0, 12.0), 2.0)
  for row in 0..3 { expect coats_in_row(tab, row, 12) == "..RB.R.BR..G" }
}

test "Escape puts the fence back" {
  tab = open_page()
  pull_to(tab, 5.0)
  expect width_shown(tab) == "5"
  tab.press("escape")
  tab.pointer_up()
  expect width_shown(tab) == "9"
}

test "each arrow key moves the fence by one sheep, however quickly they come" {
  tab = open_page()
  tab.resize(each(1280, 360), 800)
  tab.focus(fence)
  for (key, width) in [
    ("right", "10"), ("right", "11"), ("home", "2"), ("left", "2"), ("right", "3"), ("end", "20"),
    ("right", "20"), ("left", "19"),
  ] {
    tab.press(key)
    expect width_shown(tab) == width
  }
}

test "an interrupted touch puts the fence back too" {
  tab = open_page()
  start = tab.bounding_box(fence).x
  tab.finger_down(fence, 24.0, 100.0)
  tab.finger_move(fence, 24.0 + pixels_between(tab, 9.0, 6.4), 100.0)
  expect width_shown(tab) == "6"
  tab.cancel_touch()
  wait(2s)
  expect width_shown(tab) == "9"
  expect tab.bounding_box(fence).x == start
}

test "moving the fence on a tablet doesn't resize the picture" {
  tab = open_page()
  tab.resize(768, 1024)
  before = tab.bounding_box(css("canvas"))
  pull_to(tab, 12.0)
  expect width_shown(tab) == "12"
  expect tab.bounding_box(css("canvas")) == before
}

test "stepping back lets go of a fence that's held between two widths" {
  tab = open_page()
  start = tab.bounding_box(fence).x
  pull_to(tab, 11.7)
  tab.press_in("Step back", "enter")
  tab.pointer_up()
  tab.press_in("Step back", "enter")
  wait(1s)
  expect (tab.bounding_box(fence).x - start).is_near(pixels_between(tab, 9.0, 12.0), 2.0)
}

// The knob isn't an element, so this goes by its size in style.css, when it's under the pointer.
fn knob_in(tab: BrowserTab, across: Int) -> BoundingBox {
  (strip, side) = (tab.bounding_box(fence), (0.04 * F64(across)).clamp(30.4, 46.4))
  BoundingBox {
    x: strip.x + strip.width / 2.0 - 0.575 * side,
    y: strip.y - 0.075 * side,
    width: 1.15 * side,
    height: 1.15 * side,
  }
}

// Whatever is uppermost at the middle of the box gets the touch.
fn touch(tab: BrowserTab, box: BoundingBox, then_drag: F64 = 0.0) {
  (x, y) = (box.x + box.width / 2.0, box.y + box.height / 2.0)
  tab.finger_down(css(".street"), x, y)
  if then_drag != 0.0 { tab.finger_move(css(".street"), x + then_drag, y) }
}

fn expect_all_in_sight(tab: BrowserTab, across: Int, down: Int, shot: Shot) {
  (knob, button) = (knob_in(tab, across), tab.bounding_box(to_top))
  (picture, letters) = (tab.bounding_box(css("canvas")), lettering_in_pixels(shot))
  for box in [knob, button] {
    expect 0.0 <= box.x <= picture.width - box.width
    expect 0.0 <= box.y <= min(picture.height, F64(down)) - box.height
    expect letters.first_where(it => it.overlaps(box)) == none
  }

  expect not knob.overlaps(button)
}

test "on a phone that has scrolled down, the knob can be dragged to a pen of 3 and back" {
  set_time_limit(120s)
  tab = open_page(window: (390, 800), pixel_ratio: 3.0, has_touch: true)
  skip_to_dawn(tab)
  tab.finger_down(css("canvas"), 100.0, 500.0)
  tab.finger_move(css("canvas"), 100.0, 100.0)
  tab.finger_up()

  for (from, to) in [(9, 3), (3, 9)] {
    touch(tab, knob_in(tab, 390), then_drag: pixels_between(tab, F64(from), F64(to)))
    tab.finger_up()
    wait(2s)
    expect width_shown(tab) == "{to}"

    // This far down, the ribbon is in the same place at any lookout.
    shot = Shot(stage_of(tab), Night(Sign(3, 4, to), head_start: 1000), lookout: 0.0)
    expect_all_in_sight(tab, 390, 800, shot)
    expect read_ribbons_at(tab, boast => placing_of(boast, shot))
      == [if to == 3 { "Behold my awning!" } else { "Straight as a baguette!" }]
  }

  tab.tap(to_top)
  wait(250ms)
  expect_row(tab, rows_in_picture(tab, 9, 1000)[0], 1000, 1000)
}

test "ten rows down a narrow pen, the knob and the button each take a touch" {
  set_time_limit(120s)
  (across, down) = each((360, 740), (430, 900), (667, 375))
  width = each(2, 3, 4)
  tab = open_page("/?pen={width}", window: (across, down), has_touch: true)
  skip_to_dawn(tab)
  stage = stage_of(tab)
  tab.scroll_by(css("canvas"), 0.0, 10.0 * 0.78 * stage.sheep_width(F64(width)) * stage.scale)
  touch(tab, knob_in(tab, across))
  expect tab.count(css(".fence.dragging")) == 1
  tab.finger_up()
  touch(tab, tab.bounding_box(to_top))
  tab.finger_up()
  expect not tab.is_visible(to_top)
}

test "in any window, at any width and scroll, the knob and the button are in sight and apart" {
  set_time_limit(240s)
  windows = touch_windows + mouse_windows
  (across, down) = windows[each(0..windows.size)]
  tab = open_page("/?pen=2", window: (across, down), has_touch: touch_windows.has((across, down)))
  skip_to_dawn(tab)
  for width in [2, 3, 5, 12, 20] {
    while width_shown(tab) != "{width}" { tab.fire_event("Increase the pen's width", "click") }
    wait(500ms)  // The fence glides to its new place.

    // The ribbons and the knob are on the move for the first 200 units or so.
    night = Night(Sign(3, 4, width), head_start: 1000)
    var shot = Shot(stage_of(tab), night)
    for units in [4.0, 40.0, 40.0, 40.0, 40.0, 40.0, 300.0] {
      tab.scroll_by(css("canvas"), 0.0, units * shot.stage.scale)
      shot = Shot(shot.stage, night, lookout: shot.lookout_after(night, -units))
      expect_all_in_sight(tab, across, down, shot)
    }

    tab.fire_event(to_top, "click")
  }
}
