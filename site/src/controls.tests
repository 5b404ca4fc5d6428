import test_tabs { css, wait }
import ./looking { coats_in_row, open_street }

with test_tabs

test "a new count repaints the sheep that are already in the pen" {
  tab = open_street()
  tab.click("Decrease the baker's count")
  tab.click("Increase the barber's count")
  wait(1s)
  expect coats_in_row(tab, 0, 9) == ".R.RBR.R."
  expect coats_in_row(tab, 1, 9) == "G.R.RBR.R"
  expect tab.texts(css(".dial")) == [
    "The baker paints every 2nd Checks: 9 = 4 × 2 + 1",
    "The barber paints every 5th A spiral to the right: 9 = 2 × 5 − 1",
    "The pen is 9 sheep wide A gold staircase on every 10th",
  ]
}

test "a narrower pen lines up the barber's sheep instead" {
  tab = open_street()
  tab.click("Decrease the pen's width")
  wait(2s)
  expect List.filled_by(3, row => coats_in_row(tab, row, 8)) == ["..RB.R.B", "R..G..RB", ".R.BR..G"]
}

test "each dial stops at its ends" {
  set_time_limit(120s)
  tab = open_street()
  for (button, clicks) in [
    ("Decrease the baker's count", 1),
    ("Increase the barber's count", 8),
    ("Decrease the pen's width", 7),
    ("Increase the pen's width", 18),
  ] {
    for _ in 0..clicks { tab.click(button) }
    expect tab.is_disabled(button)
  }

  expect tab.texts(css(".dial b")) == ["2nd", "12th", "20"]
}

test "a pause lets the jumpers land, and choosing a pace ends it" {
  tab = open_street()
  wait(2s)
  tab.click("Pause")
  wait(3s)

  // The page has run for 2.4 seconds since it opened, so 7 sheep have joined the first 36.
  expect tab.texts(css(".tally")) == ["43 of 1000 sheep"]
  expect coats_in_row(tab, 4, 9) == "..RB.R.  "
  tab.click("Stampede")
  wait(1s)
  tab.click("Pause")
  wait(2s)
  expect tab.texts(css(".tally")) == ["57 of 1000 sheep"]
}

test "starting over empties the pen, keeps the counts and counts from 1" {
  tab = open_street()
  tab.click("Decrease the baker's count")
  tab.click("Pause")
  tab.click("Start over")
  expect tab.texts(css(".tally")) == ["0 of 1000 sheep"]
  wait(2100ms)
  tab.click("Pause")
  wait(2s)
  expect coats_in_row(tab, 0, 9) == ".R.G.R   "
}

test "the sound is off until it's asked for, and the count goes on while it plays" {
  tab = open_street()
  expect tab.attribute("Sound", "aria-pressed") == "false"
  tab.click("Sound")
  wait(5s)
  expect tab.attribute("Sound", "aria-pressed") == "true"
  expect tab.texts(css(".tally")) == ["49 of 1000 sheep"]
}

test "the baker's minus button keeps the focus at 2, and Tab goes on to his plus button" {
  tab = open_street()
  minus = "Decrease the baker's count"
  tab.press_in(minus, "enter")
  tab.press("enter")
  expect tab.texts(css(".baker b")) == ["2nd"]
  expect tab.is_disabled(minus) and tab.is_focused(minus)
  tab.press("tab")
  expect tab.is_focused("Increase the baker's count")
}

test "Pause keeps the focus when the thousandth sheep lands, and then does nothing" {
  set_time_limit(120s)
  tab = open_street("/?pen=2")
  tab.resize(400, 600)
  tab.click("Stampede")
  tab.focus("Pause")
  wait(72s)
  expect tab.texts(css(".tally")) == ["Asleep at last"]
  expect tab.is_disabled("Pause") and tab.is_focused("Pause")
  for key in ["enter", "space"] {
    tab.press(key)
    expect tab.name_of(css(".pause")) == "Pause"
  }
}
