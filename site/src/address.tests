import test_tabs { css, wait }
import ./looking { coats_in_row, open_street }

with test_tabs

test "a sample sets all three numbers, and the address keeps them through a reload" {
  tab = open_street()
  tab.click("Zigzags")
  wait(2s)
  expect coats_in_row(tab, 1, 17) == "R.B...G...B.R.B.."
  expect tab.texts(css(".pen small")) == ["Zigzags, with gold on every 12th"]
  expect tab.address() == "/?baker=6&barber=4&pen=17"
  tab.reload()
  expect tab.texts(css(".dial b")) == ["6th", "4th", "17"]
}

test "nonsense in the address is ignored" {
  tab = open_street(each("/?baker=0&barber=7&pen=wide", "/?baker=-3&barber=7&pen=21"))
  expect tab.texts(css(".dial b")) == ["3rd", "7th", "9"]
}
