// Reads the picture back from the canvas's pixels.
import test_tabs { BrowserTab, TestColor, css, open_blank_tab, wait }
import ./scene/stage { Stage }

pub fn stage_of(tab: BrowserTab) -> Stage {
  box = tab.bounding_box(css("canvas"))
  Stage(box.width, box.height)
}

// R, B and G are the three paints, a dot is bare wool, and anything else is a space.
pub fn letter_for(color: TestColor) -> Str {
  if color.r > 200 and color.g > 200 and color.b > 200 { return "." }
  if color.r > 200 and color.g > 140 and color.b < 170 { return "G" }
  if color.r > 200 and color.g < 130 { return "R" }
  if color.b > 200 and color.r < 120 { return "B" }
  " "
}

// The coats along a row from left to right, while the ground is still in view.
pub fn coats_in_row(tab: BrowserTab, row: Int, width: Int) -> Text {
  stage = stage_of(tab)
  size = stage.sheep_width(F64(width))

  // This patch of wool is above the number and behind the face.
  y = stage.floor_y() - (F64(row) + 0.8) * 0.78 * size
  List
    .filled_by(width, column => {
      x = stage.pen_left + (F64(column) + 0.42) * size
      letter_for(tab.color_at(css("canvas"), x * stage.scale, y * stage.scale))
    })
    .join("")
}

// Opens the page with few frames a second, which keeps tests quick, and lets it draw the first.
pub fn open_street(address: Str = "/") -> BrowserTab {
  tab = open_blank_tab()
  tab.set_frame_rate(5)
  tab.visit(address)
  wait(450ms)
  tab
}
