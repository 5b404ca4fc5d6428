// Who gloats, going by the ribbons, the keepers' faces and what a screen reader is told.
import test_tabs { BrowserTab, css, wait }
import ./scene/flying { ribbon_strip }
import ./testing/boasting { announced, read_faces, read_from_afar, read_ribbons }
import ./testing/digits { expect_row }
import ./testing/driving {
  open_page, open_paused, sharpen, stampede_to_dawn, step_back_in, tally_of, wait_for_tally,
}
import ./testing/looking { coat_at, coats_in_row, color_in, letter_for, rows_in_picture, stage_of }
import ./testing/whole_sign { coats_on_boards }

with test_tabs

fn expect_no_gloating(tab: BrowserTab) {
  expect announced(tab) == []
  expect read_ribbons(tab) == []
  expect read_faces(tab) == (:counting, :counting)
}

test "whoever has straight columns gloats, on a ribbon of their color, until they're spoiled" {
  set_time_limit(120s)
  tab = open_page()
  sharpen(tab)
  (stage, x, y) = (stage_of(tab), 965.0, 58.0)  // This is just under the middle of a boast's words.
  wait(600ms)
  expect announced(tab) == ["The baker gloats: Straight as a baguette!"]
  expect read_ribbons(tab) == ["Straight as a baguette!"]
  expect letter_for(color_in(tab, stage, x, y)) == "R"

  tab.click("Decrease the pen's width")
  wait(1s)
  expect announced(tab) == ["The barber gloats: Not a hair out of place!"]
  expect read_ribbons(tab) == ["Not a hair out of place!"]
  expect letter_for(color_in(tab, stage, x, y)) == "B"

  tab.click("Decrease the baker's count")
  expect announced(tab)
    == ["The baker gloats: Mine are straighter!", "The barber gloats: Stop splitting hairs!"]

  tab.click("Decrease the pen's width")
  wait(1s)
  expect_no_gloating(tab)
  expect letter_for(color_in(tab, stage, x, y)) == " "
}

test "starting over spoils the baker's boast, until sheep 12 has landed on sheep 3" {
  set_time_limit(240s)
  tab = open_paused("/")
  sharpen(tab)
  tab.click("Amble")
  wait(400ms)
  expect tally_of(tab) == 36 and read_ribbons(tab) == ["Straight as a baguette!"]
  expect read_faces(tab) == (:gloating, :sulking)

  tab.click("Start over")
  expect announced(tab) == []
  wait(400ms)
  expect read_faces(tab) == (:aghast, :counting)
  wait(600ms)
  for tally in 0..=11 {
    wait_for_tally(tab, tally)
    expect_no_gloating(tab)
  }

  // Sheep 12 is nearly down.
  wait(800ms)
  expect tally_of(tab) == 11
  expect_no_gloating(tab)

  wait_for_tally(tab, 12)
  expect announced(tab) == ["The baker gloats: Straight as a baguette!"]
  expect read_faces(tab) == (:gloating, :sulking)
  wait(800ms)
  expect read_ribbons(tab) == ["Straight as a baguette!"]
}

test "in a dead heat, the barber gloats alone until the baker has a column too" {
  set_time_limit(240s)
  tab = open_paused("/?baker=5&barber=4&pen=20")
  tab.click("Amble")
  tab.click("Start over")
  wait_for_tally(tab, 23)
  sharpen(tab)
  expect_no_gloating(tab)

  wait_for_tally(tab, 24)
  expect announced(tab) == ["The barber gloats: Sharp as a razor!"]
  expect read_faces(tab) == (:sulking, :gloating)
  wait(800ms)
  expect read_ribbons(tab) == ["Sharp as a razor!"]

  wait_for_tally(tab, 25)
  expect announced(tab)
    == ["The baker gloats: Mine are straighter!", "The barber gloats: Stop splitting hairs!"]
  expect read_faces(tab) == (:gloating, :gloating)
  wait(1s)
  expect read_ribbons(tab) == ["Mine are straighter!", "Stop splitting hairs!"]
}

test "a baker whose sheep are all gold gloats too" {
  set_time_limit(120s)
  tab = open_paused("/?baker=6&barber=3&pen=6")
  sharpen(tab)
  wait(400ms)
  for row in 0..4 { expect coats_in_row(tab, row, 6) == "..B..G" }
  expect announced(tab)
    == ["The baker gloats: Mine are straighter!", "The barber gloats: Stop splitting hairs!"]
  expect read_ribbons(tab) == ["Mine are straighter!", "Stop splitting hairs!"]
  expect read_faces(tab) == (:gloating, :gloating)
}

test "a column with gaps earns no boast, even at dawn" {
  set_time_limit(120s)
  tab = open_paused("/?baker=8&barber=5&pen=4")
  tab.click("To dawn")
  sharpen(tab)
  wait(400ms)
  (stage, rows) = (stage_of(tab), rows_in_picture(tab, 4, 1000))
  expect_row(tab, rows[0], 997, 1000)
  expect_row(tab, rows[1], 993, 996)
  expect_row(tab, rows[2], 989, 992)
  expect rows[..3].map(row => row.map(figure => coat_at(tab, stage, figure)).join(""))
    == ["...G", "..B.", ".B.R"]
  expect announced(tab) == [] and read_ribbons(tab) == []
  expect tab.texts(css(".pen small")) == ["A string of gold beads on every 40th"]
}

test "new numbers are judged at once by the new places, and the captions don't wait for sheep" {
  set_time_limit(120s)
  tab = open_paused("/?pen=12")
  tab.click("Stampede")
  tab.click("Start over")
  wait(1s)
  tab.click("Pause")
  wait_for_tally(tab, 14)
  sharpen(tab)
  expect_no_gloating(tab)
  expect tab.texts(css(".baker small, .barber small"))
    == ["Awning stripes: 12 = 4 × 3", "Awning stripes: 12 = 3 × 4"]

  // This is one move, since the baker would gloat for a moment at 9.
  stage = stage_of(tab)
  tab.point_at("The pen's fence", 24.0, 100.0)
  tab.pointer_down()
  tab.point_at("The pen's fence", 24.0 + stage.fence_x(8.0) - stage.fence_x(12.0), 100.0)
  tab.pointer_up()
  expect announced(tab) == ["The barber gloats: Not a hair out of place!"]
  wait(200ms)
  expect coats_in_row(tab, 1, 8) != "R..G..  "
  expect read_faces(tab) == (:sulking, :gloating)
  wait(800ms)
  expect read_ribbons(tab) == ["Not a hair out of place!"]
  wait(400ms)
  expect coats_in_row(tab, 1, 8) == "R..G..  "
}

test "stepped back, the faces and ribbons follow the usual rules" {
  set_time_limit(240s)
  (tab, (across, down)) = (open_paused("/"), each((1366, 650), (390, 800)))
  tab.click("Step back")
  tab.resize(across, down, pixel_ratio: 3.0)
  wait(400ms)
  expect read_from_afar(tab) == ([:gloating, :sulking], ["Straight as a baguette!"])
  tab.click("Decrease the pen's width")
  wait(1s)
  expect read_from_afar(tab) == ([:sulking, :gloating], ["Not a hair out of place!"])
  tab.click("Dead heat")
  wait(1s)
  expect read_from_afar(tab)
    == ([:gloating, :gloating], ["Mine are straighter!", "Stop splitting hairs!"])
}

test "stepped back at dawn, both are asleep, and the barber gloats in his sleep" {
  set_time_limit(240s)
  tab = open_paused("/?pen=10")
  stampede_to_dawn(tab)
  step_back_in(tab, :laptop)
  sharpen(tab)
  expect read_from_afar(tab) == ([:asleep, :asleep], [])
  for time in [500ms, 1300ms] {
    tab.click("Decrease the pen's width")
    wait(time)
  }

  expect read_from_afar(tab) == ([:asleep, :asleep], ["Not a hair out of place!"])
}

test "starting over while stepped back empties the boards, and the ribbon falls clear of them" {
  set_time_limit(120s)
  tab = open_paused("/")
  tab.click("Amble")
  tab.click("Step back")
  sharpen(tab)
  tab.click("Start over")
  for _ in 0..4 {
    wait(200ms)
    expect read_from_afar(tab).0 == [:aghast, :counting]
    for x in 400..900 by 10 {
      color = tab.color_at(css("canvas"), F64(x), ribbon_strip + 1.0)
      expect color.r < 2 * color.g
    }
  }

  wait(200ms)
  expect tab.attribute("Step back", "aria-pressed") == "true" and coats_on_boards(tab, 9) == ""
  expect read_from_afar(tab) == ([:counting, :counting], [])
}
