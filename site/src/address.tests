import test_tabs { css, wait }
import ./testing/boasting { announced }
import ./testing/driving { open_page, open_paused }
import ./testing/looking { coats_in_row }

with test_tabs

test "a sample sets all three numbers, and the address keeps them through a reload" {
  set_time_limit(120s)
  tab = open_page()
  tab.click("Zigzags")
  wait(2s)
  expect coats_in_row(tab, 1, 13) == "B...R..B..R.."
  expect tab.texts(css(".pen small")) == ["Zigzags, with gold on every 42nd"]
  expect tab.address() == "/?baker=6&barber=7&pen=13"
  tab.reload()
  expect tab.texts(css(".dial b")) == ["6th", "7th", "13"]
}

test "nonsense in the address is ignored" {
  tab = open_page(each("/?baker=0&barber=7&pen=wide", "/?baker=-3&barber=7&pen=21"))
  expect tab.texts(css(".dial b")) == ["3rd", "7th", "9"]
}

test "one number that's out of range is refused, and the other two are kept" {
  tab = open_paused("/?baker=13&barber=12&pen=20")
  expect tab.texts(css(".dial b")) == ["3rd", "12th", "20"]
  expect tab.texts(css(".tally")) == ["80 of 1000 sheep"] and announced(tab) == []
  expect tab.texts(css(".dial small")) == [
    "A spiral to the right: 20 = 7 × 3 − 1",
    "A scatter: 20 = 1 × 12 + 8",
    "Gold diamonds on every 12th",
  ]
}
