import test_tabs { BrowserTab, css, wait }
import ./rules/pattern { Sign }
import ./testing/boasting { announced, read_faces, read_from_afar, read_ribbons }
import ./testing/digits { expect_row }
import ./testing/driving { open_page, open_paused, sharpen, stampede_for, tally_of }
import ./testing/looking {
  coat_at, coats_in_row, coats_up_to, letter_for, rows_in_picture, stage_of,
}
import ./testing/whole_sign { coats_on_boards }

with test_tabs

test "a new count repaints the sheep that are already in the pen" {
  tab = open_page()
  tab.click("Decrease the baker's count")
  tab.click("Increase the barber's count")
  wait(1s)
  expect coats_in_row(tab, 0, 9) == ".R.RBR.R."
  expect coats_in_row(tab, 1, 9) == "G.R.RBR.R"
  expect tab.texts(css(".dial")) == [
    "The baker paints every 2nd Checks: 9 = 4 × 2 + 1",
    "The barber paints every 5th A spiral to the right: 9 = 2 × 5 − 1",
    "The pen is 9 sheep wide A gold staircase on every 10th",
  ]
}

test "a narrower pen lines up the barber's sheep instead" {
  tab = open_page()
  tab.click("Decrease the pen's width")
  wait(2s)
  expect List.filled_by(3, row => coats_in_row(tab, row, 8)) == ["..RB.R.B", "R..G..RB", ".R.BR..G"]
}

test "a sample leaves the page paused, and shows as pressed just while the numbers are its own" {
  set_time_limit(120s)
  (tab, pressed) = (open_paused("/"), css(".samples [aria-pressed=true]"))
  tab.click("Spiral")
  rows: List<Text> = ["...R.B.R...G.", "..R.B.R...G..", ".R.B.R...G   "]
  wait(200ms)
  expect List.filled_by(3, row => coats_in_row(tab, row, 13)) != rows
  wait(2s)
  expect List.filled_by(3, row => coats_in_row(tab, row, 13)) == rows
  expect tally_of(tab) == 36 and tab.is_visible("Go on") and tab.texts(pressed) == ["Spiral"]
  tab.click("Increase the pen's width")
  expect tab.count(pressed) == 0
  tab.click("Decrease the pen's width")
  expect tab.texts(pressed) == ["Spiral"]
}

test "each dial stops at its ends" {
  set_time_limit(120s)
  tab = open_page()
  for (button, clicks) in [
    ("Decrease the baker's count", 1),
    ("Increase the barber's count", 8),
    ("Decrease the pen's width", 7),
    ("Increase the pen's width", 18),
  ] {
    for _ in 0..clicks { tab.click(button) }
    expect tab.is_disabled(button)
  }

  expect tab.texts(css(".dial b")) == ["2nd", "12th", "20"]
}

test "a pause lets the jumpers land, and choosing a pace ends it" {
  tab = open_page()
  wait(2s)
  tab.click("Pause")
  wait(3s)

  // The page has run for 2.4 seconds since it opened, so 7 sheep have joined the first 36.
  expect tab.texts(css(".tally")) == ["43 of 1000 sheep"]
  expect coats_in_row(tab, 4, 9) == "..RB.R.  "
  tab.click("Stampede")
  wait(1s)
  tab.click("Pause")
  wait(2s)
  expect tab.texts(css(".tally")) == ["57 of 1000 sheep"]
}

test "starting over empties the pen, keeps the counts and counts from 1" {
  tab = open_page()
  tab.click("Decrease the baker's count")
  tab.click("Pause")
  tab.click("Start over")
  expect tab.texts(css(".tally")) == ["0 of 1000 sheep"]
  wait(2100ms)
  tab.click("Pause")
  wait(2s)
  expect coats_in_row(tab, 0, 9) == ".R.G.R   "
}

test "the sound is off until it's asked for, and the count goes on while it plays" {
  tab = open_page()
  expect tab.attribute("Sound", "aria-pressed") == "false"
  tab.click("Sound")
  wait(5s)
  expect tab.attribute("Sound", "aria-pressed") == "true"
  expect tab.texts(css(".tally")) == ["49 of 1000 sheep"]
}

test "the baker's minus button keeps the focus at 2, and Tab goes on to his plus button" {
  tab = open_page()
  minus = "Decrease the baker's count"
  tab.press_in(minus, "enter")
  tab.press("enter")
  expect tab.texts(css(".baker b")) == ["2nd"]
  expect tab.is_disabled(minus) and tab.is_focused(minus)
  tab.press("tab")
  expect tab.is_focused("Increase the baker's count")
}

test "Pause keeps the focus when the thousandth sheep lands, and then does nothing" {
  set_time_limit(120s)
  tab = open_page("/?pen=2")
  tab.resize(400, 600)
  tab.click("Stampede")
  tab.focus("Pause")
  wait(72s)
  expect tab.texts(css(".tally")) == ["Asleep at last"]
  expect tab.is_disabled("Pause") and tab.is_focused("Pause")
  for key in ["enter", "space"] {
    tab.press(key)
    expect tab.name_of(css(".pause")) == "Pause"
  }
}

// The sky is pink at dawn, and purple before it.
fn has_dawned(tab: BrowserTab) -> Bool { tab.color_at(css("canvas"), 1270.0, 440.0).r > 150 }

// How many of five places in the line have wool. A sleeper's brush hangs just right of two of them.
fn sheep_in_line(tab: BrowserTab) -> Int {
  stage = stage_of(tab)
  List.filled_by(5, i => stage.line_x(1000 * (i + 1)) - 20.0).count(x => {
    letter_for(tab.color_at(css("canvas"), x, stage.lane_y - 42.0)) != " "
  })
}

test "To dawn ends a paused night at once, and the baker's ribbon keeps flying" {
  set_time_limit(120s)
  tab = open_paused("/")
  sharpen(tab)
  wait(400ms)
  expect tally_of(tab) == 36 and sheep_in_line(tab) == 5 and not has_dawned(tab)
  tab.click("To dawn")
  expect tab.texts(css(".tally")) == ["Asleep at last"]

  // A new ribbon would still be unfurling in these frames.
  for _ in 0..3 {
    wait(200ms)
    expect read_ribbons(tab) == ["Straight as a baguette!"]
    expect read_faces(tab) == (:asleep, :asleep) and sheep_in_line(tab) == 0 and has_dawned(tab)
  }

  rows = rows_in_picture(tab, 9, 1000)
  expect_row(tab, rows[0], 1000, 1000)
  expect_row(tab, rows[1], 991, 999)
  expect_row(tab, rows[2], 982, 990)
  expect coat_at(tab, stage_of(tab), rows[0][0]) == "B" and rows[0][0].at.x == rows[1][0].at.x
}

test "To dawn fills the boards for someone who has stepped back, and leaves the settings alone" {
  set_time_limit(120s)
  tab = open_page("/?baker=6&barber=7&pen=13")
  tab.resize(1366, 650)
  tab.click("Step back")
  wait(1s)
  tab.click("To dawn")
  wait(200ms)
  expect tab.texts(css("[aria-pressed=true]")) == ["Zigzags", "Trot", "Step back"]
  coats = coats_on_boards(tab, 13)
  expect coats == coats_up_to(1000, Sign(6, 7, 13))
  expect "RBG.".bytes.map(letter => coats.bytes.count(it => it == letter)) == [143, 119, 23, 715]
  sharpen(tab)
  expect announced(tab) == [] and read_from_afar(tab) == ([:asleep, :asleep], [])
}

test "To dawn leaves a scrolled view where it is, keeps the focus, and then does nothing" {
  set_time_limit(120s)
  tab = open_paused("/")
  stampede_for(tab, 20s)
  tab.scroll_by(css("canvas"), 0.0, 5000.0)
  for _ in 0..2 {
    tab.press_in("To dawn", "enter")
    wait(400ms)
    expect tab.texts(css(".tally")) == ["Asleep at last"]
    expect tab.is_disabled("To dawn") and tab.is_focused("To dawn")
    expect List.filled_by(3, row => coats_in_row(tab, row - 1, 9))
      == ["         ", "..RB.R.BR", "..G..RB.R"]
  }

  tab.click("Back to the top")
  sharpen(tab)
  expect_row(tab, rows_in_picture(tab, 9, 1000)[0], 1000, 1000)
}

test "after To dawn, starting over begins an ordinary night at the same pace" {
  set_time_limit(120s)
  tab = open_paused("/")
  tab.click("Amble")
  tab.press_in("To dawn", "space")
  wait(950ms)  // This ends on a frame, so that the new night starts with one.
  expect has_dawned(tab)
  tab.click("Start over")
  expect tab.is_enabled("To dawn") and tab.attribute("Amble", "aria-pressed") == "true"
  wait(1990ms)
  expect tally_of(tab) == 0 and coats_in_row(tab, 0, 9).trim() == ""
  expect read_faces(tab) == (:counting, :counting) and not has_dawned(tab)
  wait(20ms)
  expect tally_of(tab) == 1
}

test "To dawn is beside Start over, and on a laptop each of those buttons shows its words" {
  tab = open_paused("/")
  (across, down) = each((1366, 650), (1280, 800))
  tab.resize(across, down)
  words = css(".playback > button span")
  expect tab.texts(words) == ["Go on", "Start over", "To dawn", "Sound", "Step back", "Save"]
  for box in tab.bounding_boxes(words) {
    expect box.width > 20.0 and box.x + box.width < F64(across)
  }
}
