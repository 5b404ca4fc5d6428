import test_tabs
import ./looking { coats_in_row, open_street }

with test_tabs

test "the page opens on threes in red and fours in blue, nine to a row" {
  tab = open_street()
  expect coats_in_row(tab, 0, 9) == "..RB.R.BR"
  expect coats_in_row(tab, 1, 9) == "..G..RB.R"
  expect coats_in_row(tab, 3, 9) == "B.R.BR..G"
}
