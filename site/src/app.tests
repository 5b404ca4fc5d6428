import test_tabs { BoundingBox, css, wait }
import ./testing/driving { open_page, open_paused }
import ./testing/looking { coats_in_row }
import ./testing/sizes { Screen }

with test_tabs

test "the page opens on threes in red and fours in blue, nine to a row" {
  tab = open_page()
  expect coats_in_row(tab, 0, 9) == "..RB.R.BR"
  expect coats_in_row(tab, 1, 9) == "..G..RB.R"
  expect coats_in_row(tab, 3, 9) == "B.R.BR..G"
}

test "on a phone, the picture and all the controls fit, and the pattern is the same" {
  set_time_limit(120s)
  (across, down) = each((360, 700), (800, 380))
  tab = open_page()
  tab.resize(across, down, pixel_ratio: 2.0)
  wait(400ms)
  expect not tab.overflows_horizontally(css("html"))
  for box in tab.bounding_boxes(css("button")) { expect box.y + box.height <= F64(down) }
  expect tab.bounding_box(css("canvas")).height > 370.0
  expect coats_in_row(tab, 1, 9) == "..G..RB.R"
}

// If the layout has changed on purpose, put the new sizes in Screen, to test the view at those.
test "the canvas has the sizes that the frame-by-frame tests assume, even with the longest captions" {
  set_time_limit(120s)
  tab = open_page(each("/", "/?baker=10&barber=11&pen=2", "/?baker=10&barber=10&pen=19"))
  for screen in Screen.all {
    tab.resize(screen.window.0, screen.window.1)
    box = tab.bounding_box(css("canvas"))
    expect (screen, (box.width.round(), box.height.round())) == (screen, screen.canvas)
  }
}

// The canvas in windows from a phone's width to a laptop's, including each layout's narrowest.
fn canvases_for(address: Str) -> List<BoundingBox> {
  tab = open_paused(address)
  canvases = List.filled_by(66, i => {
    tab.resize(321 + 16 * i, 800)
    tab.bounding_box(css("canvas"))
  })

  tab.close()
  canvases
}

test "in a window of any width, the picture's size doesn't depend on the three numbers" {
  set_time_limit(240s)
  with_short_captions = canvases_for("/?baker=2&barber=2&pen=3")
  for address in ["/?baker=10&barber=10&pen=19", "/?baker=11&barber=12&pen=12"] {
    for i, canvas in canvases_for(address) { expect canvas == with_short_captions[i] }
  }
}

test "a browser that's zoomed to 400% still shows the pattern" {
  tab = open_paused("/")
  tab.resize(320, 256, pixel_ratio: 4.0)
  wait(400ms)
  expect tab.bounding_box(css("canvas")).width >= 190.0
  expect coats_in_row(tab, 1, 9) == "..G..RB.R"
}

test "in a small window of any shape, the board leaves the picture two fifths of each side" {
  set_time_limit(240s)
  tab = open_paused("/")
  for across in 320..=720 by 80 {
    for down in 220..=620 by 80 {
      tab.resize(across, down)
      canvas = tab.bounding_box(css("canvas"))
      expect canvas.width >= 0.4 * F64(across) and canvas.height >= 0.4 * F64(down)
      expect not tab.overflows_horizontally(css("html"))
    }
  }
}

test "both fall asleep at the thousandth sheep, and starting over wakes them" {
  set_time_limit(120s)
  tab = open_page("/?pen=2")
  tab.resize(400, 600)
  tab.click("Stampede")

  // Nine have jumped so far, and 14 more do each second. They take a second to land.
  wait(71s)
  expect tab.texts(css(".tally")) == ["989 of 1000 sheep"]
  wait(1s)
  expect tab.texts(css(".tally")) == ["Asleep at last"] and tab.is_disabled("Pause")
  expect tab.is_disabled("To dawn")
  tab.click("Start over")
  wait(2s)
  expect tab.texts(css(".tally")) == ["14 of 1000 sheep"]
}

test "for someone who wants less motion, the sheep wait to be asked" {
  tab = open_page(wants_less_motion: true)
  wait(3s)
  expect tab.texts(css(".tally")) == ["36 of 1000 sheep"] and tab.is_visible("Go on")
}

test "nothing that a visitor does at random breaks the page" {
  set_time_limit(180s)
  tab = open_page()
  tab.run_random_steps(40)
}
