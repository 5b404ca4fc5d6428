// Finds the sheep in the picture, and reads their coats from the canvas's pixels.
import test_tabs { BrowserTab, TestColor, css }
import ../rules/counts { Keeper }
import ../rules/night { Night }
import ../rules/pattern { Sign }
import ../rules/pen { Width }
import ../scene/figures { Figure }
import ../scene/in_view { figures_in_view }
import ../scene/shot { Shot }
import ../scene/stage { Stage }

pub fn stage_of(tab: BrowserTab) -> Stage {
  box = tab.bounding_box(css("canvas"))
  Stage(box.width, box.height)
}

// R, B and G are the three paints, a dot is bare wool, and anything else is a space.
pub fn letter_for(color: TestColor) -> Str {
  if color.r > 200 and color.g > 200 and color.b > 200 { return "." }
  if color.r > 200 and color.g > 140 and color.b < 170 { return "G" }
  if color.r > 200 and color.g < 130 { return "R" }
  if color.b > 200 and color.r < 120 { return "B" }
  " "
}

// The color at a point of the stage.
pub fn color_in(tab: BrowserTab, stage: Stage, x: F64, y: F64) -> TestColor {
  tab.color_at(css("canvas"), x * stage.scale, y * stage.scale)
}

// The coats along a row from left to right, while the ground is still in view.
pub fn coats_in_row(tab: BrowserTab, row: Int, width: Int) -> Text {
  stage = stage_of(tab)
  size = stage.sheep_width(F64(width))

  // This patch of wool is above the number and behind the face.
  y = stage.floor_y() - (F64(row) + 0.8) * 0.78 * size
  List
    .filled_by(width, column => {
      x = stage.pen_left + (F64(column) + 0.42) * size
      letter_for(color_in(tab, stage, x, y))
    })
    .join("")
}

// Where to look for the sheep of a heap at rest: those that are wholly in the picture, from the top
// row down and from left to right. What they are has to be read from the canvas.
pub fn rows_in_picture(tab: BrowserTab, width: Width, count: Int) -> List<List<Figure>> {
  night = Night(Sign(2, 2, width), head_start: count)
  shot = Shot(stage_of(tab), night)
  var rows = List<List<Figure>>()
  for figure in figures_in_view(night, shot).sorted_by(it => (it.at.y, it.at.x)) {
    if not (shot.lane_y < figure.at.y < shot.stage.height - shot.row_height / 2.0) { continue }
    if rows.is_empty() or rows[rows.size - 1][0].at.y != figure.at.y { rows.push([]) }

    // There's no telling here where a sheep is in its breath, so this takes the middle.
    rows[rows.size - 1].push(Figure { ..figure, squash: 0.0 })
  }

  rows
}

// The pixel at a point of a sheep, which is in hundredths of its width from its middle.
pub fn pixel_on(scale: F64, figure: Figure, x: F64, y: F64) -> (F64, F64) {
  (cosine, sine, unit) = (figure.tilt.cos(), figure.tilt.sin(), figure.width / 100.0)
  (along, under) = (x * (1.0 + figure.squash), y * (1.0 - figure.squash))
  across = figure.at.x + (along * cosine - under * sine) * unit
  down = figure.at.y + (along * sine + under * cosine) * unit
  (across * scale, down * scale)
}

pub fn color_on(tab: BrowserTab, stage: Stage, figure: Figure, x: F64, y: F64) -> TestColor {
  (across, down) = pixel_on(stage.scale, figure, x, y)
  tab.color_at(css("canvas"), across, down)
}

pub fn coat_at(tab: BrowserTab, stage: Stage, figure: Figure) -> Str {
  letter_for(color_on(tab, stage, figure, -8.0, -21.0))
}

// However it's turned, a sheep's wool and hooves are within this share of its width of its middle.
pub const sheep_reach = 0.68

// Whether a sheep's number is in the picture, and out of reach of the brushes and of those in
// front.
pub fn is_in_the_open(stage: Stage, figure: Figure, in_front: [Figure]) -> Bool {
  min(figure.at.x, figure.at.y) > figure.width / 2.0
    and Keeper.all.all(keeper => not (-50.0 < figure.at.x - stage.shop_x(keeper) < 70.0))
    and in_front.all(other => {
      (other.at.x - figure.at.x).abs() > 0.48 * (other.width + figure.width)
        or (other.at.y - figure.at.y).abs() > 0.38 * (other.width + figure.width)
    })
}

// The letter that a coat should read as. This mustn't use the rules that it's a check on.
pub fn coat_by_arithmetic(sign: Sign, number: Int) -> Str {
  match (number % sign.counts.baker, number % sign.counts.barber) {
    (0, 0) => "G"
    (0, _) => "R"
    (_, 0) => "B"
    else => "."
  }
}

pub fn coats_up_to(count: Int, sign: Sign) -> Text {
  List.filled_by(count, i => coat_by_arithmetic(sign, i + 1)).join("")
}

// How many pixels the picture moves up by. The top of the fence goes with it.
pub fn pixels_scrolled(tab: BrowserTab, scroll: fn()) -> F64 {
  before = tab.bounding_box("The pen's fence").y
  scroll()
  before - tab.bounding_box("The pen's fence").y
}
