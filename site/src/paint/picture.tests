// Reads the whole heap back from the canvas, long after the view has left the ground.
import test_tabs { BrowserTab, css, wait }
import ../rules/pattern { Sign }
import ../rules/pen { narrowest, widest }
import ../rules/samples { Sample }
import ../scene/figures { Figure }
import ../testing/driving { open_paused, stampede_for }
import ../testing/looking { coat_at, coat_by_arithmetic, rows_in_picture, stage_of }
import ../testing/sizes { Screen }

with test_tabs

// `last` is the number that belongs at the right of the top row.
fn expect_coats_down_from(tab: BrowserTab, rows: [List<Figure>], sign: Sign, last: Int) {
  stage = stage_of(tab)
  expect rows.size >= 3
  var number = last
  for row in rows {
    for figure in reverse row {
      expect (number, coat_at(tab, stage, figure)) == (number, coat_by_arithmetic(sign, number))
      number -= 1
    }

    expect number % sign.width == 0
  }
}

test "in a pen of any width, every sheep at the top of a tall heap has its color" {
  set_time_limit(240s)
  tab = open_paused("/?pen=2")
  stampede_for(tab, 45s)
  expect tab.texts(css(".tally")) == ["638 of 1000 sheep"]
  for width in narrowest..=widest {
    if width > narrowest { tab.click("Increase the pen's width") }
    (across, down) = Screen.all[width % Screen.all.size].window
    tab.resize(across, down)
    wait(1600ms)
    expect_coats_down_from(tab, rows_in_picture(tab, width, 638), Sign(3, 4, width), 638)
  }
}

test "each sample's pattern shows at the top of a tall heap" {
  set_time_limit(240s)
  tab = open_paused("/?pen=2")
  stampede_for(tab, 30s)
  for sample in Sample.all {
    tab.click(sample.label)
    wait(1600ms)
    expect_coats_down_from(tab, rows_in_picture(tab, sample.sign.width, 428), sample.sign, 428)
  }
}

test "the pattern goes on for someone who has scrolled ten rows down a tall heap" {
  set_time_limit(120s)
  tab = open_paused("/?baker=6&barber=7&pen=13")
  stampede_for(tab, 26s)
  expect tab.texts(css(".tally")) == ["416 of 1000 sheep"]
  rows = rows_in_picture(tab, 13, 416)
  row_pixels = (rows[1][0].at.y - rows[0][0].at.y) * stage_of(tab).scale
  tab.scroll_by(css("canvas"), 0.0, 10.0 * row_pixels)
  wait(400ms)
  expect_coats_down_from(tab, rows, Sign(6, 7, 13), 416 - 130)
}
