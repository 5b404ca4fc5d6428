import test_tabs { BoundingBox, BrowserTab, css, wait }
import ./rules/night { Night }
import ./rules/pattern { Sign }
import ./scene/flying { placing_of }
import ./scene/shot { Shot }
import ./testing/boasting { read_ribbons_at }
import ./testing/driving {
  grow_a_tall_heap, open_page, open_paused, skip_to_dawn, stampede_for, tally_of,
}
import ./testing/looking { coats_in_row, color_in, letter_for, pixels_scrolled, stage_of }
import ./testing/sizes { Screen, scrolling_windows }

with test_tabs

fn shows_the_first_rows(tab: BrowserTab) -> Bool {
  List.filled_by(5, row => coats_in_row(tab, row - 1, 3)) == ["   ", "..R", "B.R", ".BR", "..G"]
}

test "the view rises with the heap, but stays where it's scrolled to" {
  tab = open_page()
  grow_a_tall_heap(tab)
  expect not shows_the_first_rows(tab)
  tab.scroll_by(css("canvas"), 0.0, 5000.0)
  wait(2s)
  expect shows_the_first_rows(tab)
  tab.click("Back to the top")
  wait(200ms)
  expect not shows_the_first_rows(tab)
}

test "a drag or a key looks down the heap, and going back up lets the view follow again" {
  tab = open_page()
  grow_a_tall_heap(tab)
  tab.finger_down(css("canvas"), 200.0, 500.0)
  tab.finger_move(css("canvas"), 200.0, 400.0)
  expect tab.is_visible("Back to the top")
  tab.finger_move(css("canvas"), 200.0, 550.0)
  tab.finger_up()
  expect not tab.is_visible("Back to the top")
  tab.press_in(css("canvas"), "down")
  expect tab.is_visible("Back to the top")
}

test "after starting over there's nowhere to scroll, and the view follows the new heap" {
  tab = open_page()
  grow_a_tall_heap(tab)
  tab.scroll_by(css("canvas"), 0.0, 5000.0)
  tab.click("Start over")
  wait(200ms)
  tab.scroll_by(css("canvas"), 0.0, 5000.0)
  tab.click("Stampede")
  wait(4s)
  expect not tab.is_visible("Back to the top")
  expect not shows_the_first_rows(tab)
}

test "once a wider pen has brought the top into view, the view follows it again" {
  tab = open_page()
  grow_a_tall_heap(tab)
  tab.scroll_by(css("canvas"), 0.0, 5000.0)
  tab.press_in("The pen's fence", "end")
  wait(2s)
  tab.press("home")
  wait(2s)
  expect not tab.is_visible("Back to the top")
}

// Whether the third column is red and gold for two rows up from the bottom of the picture. The
// points are right of the numerals, and about half of them fall on a face.
fn shows_the_awning(tab: BrowserTab) -> Bool {
  stage = stage_of(tab)
  size = stage.sheep_width(3.0)
  x = stage.pen_left + 2.78 * size
  letters: List<Text> = List.filled_by(12, i => {
    y = stage.height - (F64(i) + 0.5) / 6.0 * 0.78 * size
    letter_for(color_in(tab, stage, x, y))
  })

  not letters.has("B") and letters.count(letter => letter is "R" | "G") >= 4
}

test "a stampede in a low window shows the awning, before and after a visit to sheep 1" {
  set_time_limit(120s)
  tab = open_page("/?pen=3")
  tab.resize(1366, 650)
  tab.click("Stampede")
  wait(6s)
  expect shows_the_awning(tab) and not shows_the_first_rows(tab)
  tab.scroll_by(css("canvas"), 0.0, 5000.0)
  wait(2s)
  expect shows_the_first_rows(tab)
  tab.click("Back to the top")
  wait(200ms)
  expect shows_the_awning(tab) and not shows_the_first_rows(tab)
}

test "the wheel scrolls the heap while the pointer is still on the fence" {
  tab = open_page()
  grow_a_tall_heap(tab)
  tab.scroll_by("The pen's fence", 0.0, 5000.0)
  wait(200ms)
  expect shows_the_first_rows(tab)
}

test "the wheel scrolls just as far over everything that's in the picture" {
  set_time_limit(120s)
  tab = open_page()
  grow_a_tall_heap(tab)
  tab.click("Pause")
  wait(2s)
  tab.scroll_by(css("canvas"), 0.0, 10.0)
  parts = ":not(.sr-only)"
  part_count = tab.count(css(".street > {parts}"))
  expect part_count >= 3
  for i in 1..=part_count {
    part = css(".street > :nth-child({i} of {parts})")
    expect pixels_scrolled(tab, () => tab.scroll_by(part, 0.0, 30.0)) == 30.0
  }
}

test "in a small window, an arrow key scrolls by a tenth of the picture" {
  tab = open_page()
  grow_a_tall_heap(tab)
  tab.resize(375, 600)
  wait(200ms)
  expect pixels_scrolled(tab, () => tab.press_in(css("canvas"), "down")).is_near(33.2, 1.0)
}

test "at any scale, a key, the wheel and a finger each scroll as far as they should" {
  set_time_limit(240s)
  tab = open_page()
  grow_a_tall_heap(tab)
  canvas = css("canvas")
  for (across, down) in Screen.all.map(screen => screen.window) + [(2200, 1200)] {
    tab.resize(across, down)
    wait(200ms)
    tenth = tab.bounding_box(canvas).height / 10.0
    expect pixels_scrolled(tab, () => tab.press_in(canvas, "down")).is_near(tenth, 1.0)
    expect pixels_scrolled(tab, () => tab.scroll_by(canvas, 0.0, -20.0)) == -20.0
    tab.finger_down(canvas, 8.0, 200.0)
    expect pixels_scrolled(tab, () => tab.finger_move(canvas, 8.0, 160.0)) == 40.0
    tab.finger_up()
    tab.click("Back to the top")
  }
}

test "stepping back puts away the fence and the scrolling, and returning finds the same rows" {
  set_time_limit(120s)
  (tab, canvas) = (open_paused("/"), css("canvas"))
  stampede_for(tab, 20s)
  tab.scroll_by(canvas, 0.0, 5000.0)
  expect tab.attribute("Step back", "aria-pressed") == "false"
  tab.press_in("Step back", "enter")
  expect tab.attribute("Step back", "aria-pressed") == "true" and tab.is_focused("Step back")
  expect not tab.is_visible("Back to the top") and not tab.is_visible("The pen's fence")

  tab.scroll_by(canvas, 0.0, -300.0)
  tab.press_in(canvas, "up")
  tab.finger_down(canvas, 200.0, 400.0)
  tab.finger_move(canvas, 200.0, 500.0)
  tab.finger_up()

  tab.press_in("Step back", "enter")
  wait(200ms)
  expect tab.is_visible("Back to the top") and tab.is_visible("The pen's fence")
  expect List.filled_by(3, row => coats_in_row(tab, row - 1, 9))
    == ["         ", "..RB.R.BR", "..G..RB.R"]
}

test "returning finds the top, for someone who hadn't scrolled or has started over" {
  set_time_limit(120s)
  starts_over = each(false, true)
  tab = open_page()
  grow_a_tall_heap(tab)
  if starts_over { tab.scroll_by(css("canvas"), 0.0, 5000.0) }
  tab.click("Step back")
  if starts_over { tab.click("Start over") }
  tab.click("Stampede")
  wait(4s)
  tab.click("Step back")
  wait(200ms)
  expect shows_the_awning(tab) and not shows_the_first_rows(tab)
  expect not tab.is_visible("Back to the top")
}

test "a wide pen that comes and goes while stepped back doesn't lose the place" {
  set_time_limit(120s)
  tab = open_paused("/")
  stampede_for(tab, 5s)
  tab.scroll_by(css("canvas"), 0.0, 5000.0)
  for button in ["Step back", "Dead heat", "Awning", "Step back"] {
    tab.click(button)
    wait(1400ms)
  }

  expect tab.is_visible("Back to the top") and coats_in_row(tab, 0, 9) == "..RB.R.BR"
}

// How far the page itself has scrolled.
fn page_offset(tab: BrowserTab) -> F64 { -tab.bounding_box(css("canvas")).y }

test "at 200% and 300% zoom, three notches move the heap, and leave the page and the boast" {
  set_time_limit(120s)
  (window, zoom) = each(((683, 325), 2.0), ((455, 217), 3.0))
  tab = open_page(window: window, pixel_ratio: zoom)
  skip_to_dawn(tab)
  for _ in 0..3 { tab.scroll_by(css("canvas"), 0.0, 100.0) }
  wait(200ms)
  expect page_offset(tab) == 0.0 and tab.is_visible("Back to the top")

  (night, stage) = (Night(Sign(3, 4, 9), head_start: 1000), stage_of(tab))
  lookout = Shot(stage, night).lookout_after(night, -300.0 / stage.scale)
  expect read_ribbons_at(tab, boast => placing_of(boast, Shot(stage, night, lookout: lookout)))
    == ["Straight as a baguette!"]
}

test "at 200% zoom, the page is no taller than the window" {
  tab = open_page(window: (683, 325), pixel_ratio: 2.0)
  skip_to_dawn(tab)
  tab.click("Step back")
  tab.scroll_by(css("canvas"), 0.0, 300.0)
  expect page_offset(tab) == 0.0
}

test "stepped back at 300% zoom, the wheel over the picture goes on down to Save" {
  tab = open_page(window: (455, 217), pixel_ratio: 3.0)
  skip_to_dawn(tab)
  tab.fire_event("Step back", "click")
  tab.scroll_by(css("canvas"), 0.0, 100.0)
  expect page_offset(tab) == 100.0
  tab.scroll_by(css("canvas"), 0.0, 300.0)
  save = tab.bounding_box("Save")
  expect 0.0 < save.y < 217.0 - save.height
}

fn bottom_of(box: BoundingBox) -> F64 { box.y + box.height }

test "each notch moves the heap if it can, or else the page, which ends where the board does" {
  set_time_limit(240s)
  (across, down) = scrolling_windows[each(0..scrolling_windows.size)]
  (tab, canvas) = (open_paused("/?pen=2"), css("canvas"))
  tab.resize(across, down)
  wait(200ms)

  // The heap can scroll by a few notches, and the line has to have come to rest.
  tab.fire_event("Stampede", "click")
  wait(1s)
  tab.fire_event("Pause", "click")
  wait(2s)
  stage = stage_of(tab)
  heap_room = Shot(stage, Night(Sign(3, 4, 2), head_start: tally_of(tab))).altitude() * stage.scale
  page_room = max(bottom_of(tab.bounding_box(css(".board"))) - F64(down), 0.0)
  expect heap_room > 20.0

  var heap = 0.0, page = 0.0
  for notch in [-60.0, 20.0, 5000.0, 60.0, -20.0, 60.0, 5000.0, 5000.0, -5000.0, -60.0, -5000.0] {
    if (heap + notch).clamp(0.0, heap_room) != heap {
      heap = (heap + notch).clamp(0.0, heap_room)
    } else {
      page = (page + notch).clamp(0.0, page_room)
    }

    tab.scroll_by(canvas, 0.0, notch)
    expect tab.is_visible("Back to the top") == (heap > 0.0)
    expect page_offset(tab).is_near(page, 1.0)
  }
}
