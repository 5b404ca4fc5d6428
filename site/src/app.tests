import test_tabs { BrowserTab, css, wait }
import ./looking { coats_in_row, letter_for, open_street }

with test_tabs

test "the page opens on threes in red and fours in blue, nine to a row" {
  tab = open_street()
  expect coats_in_row(tab, 0, 9) == "..RB.R.BR"
  expect coats_in_row(tab, 1, 9) == "..G..RB.R"
  expect coats_in_row(tab, 3, 9) == "B.R.BR..G"
}

// The color of the ribbon over the pen, just under its top edge.
fn ribbon_color(tab: BrowserTab) -> Text { letter_for(tab.color_at(css("canvas"), 868.0, 22.0)) }

test "whoever has straight columns gloats, until they're spoiled" {
  tab = open_street()
  boasts = css("[role=status] p")
  wait(1s)
  expect tab.texts(boasts) == ["The baker gloats: Straight as a baguette!"]
  expect ribbon_color(tab) == "R"
  tab.click("Decrease the pen's width")
  wait(1s)
  expect tab.texts(boasts) == ["The barber gloats: Not a hair out of place!"]
  expect ribbon_color(tab) == "B"
  tab.click("Decrease the baker's count")
  expect tab.texts(boasts)
    == ["The baker gloats: Mine are straighter!", "The barber gloats: Stop splitting hairs!"]
  tab.click("Decrease the pen's width")
  wait(1s)
  expect tab.count(boasts) == 0
  expect ribbon_color(tab) == " "
}

test "on a phone, the picture and all the controls fit, and the pattern is the same" {
  (across, down) = each((360, 700), (800, 380))
  tab = open_street()
  tab.resize(across, down, pixel_ratio: 2.0)
  wait(400ms)
  expect not tab.overflows_horizontally(css("html"))
  for box in tab.bounding_boxes(css("button")) { expect box.y + box.height <= F64(down) }
  expect tab.bounding_box(css("canvas")).height > 370.0
  expect coats_in_row(tab, 1, 9) == "..G..RB.R"
}
