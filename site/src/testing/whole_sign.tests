// Reads the boards of the whole sign, from where their sheep are or from the canvas.
import test_tabs { BrowserTab }
import ../rules/motion { Point }
import ../rules/night { Night }
import ../rules/pattern { Sign }
import ../rules/pen { Width }
import ../scene/figures { Figure }
import ../scene/hanging { Area }
import ../scene/overview { Overview }
import ./looking { color_on, letter_for, stage_of }

// The thousandth allows for rounding.
pub fn is_within(inner: Area, outer: Area) -> Bool {
  outer.left - 0.001 < inner.left
    and outer.top - 0.001 < inner.top
    and inner.left + inner.width < outer.left + outer.width + 0.001
    and inner.top + inner.height < outer.top + outer.height + 0.001
}

// All of a sheep that's lying down, with its wool and its ears.
pub fn area_of_sheep(at: Point, width: F64) -> Area {
  Area { left: at.x - 0.64 * width, top: at.y - 0.5 * width, width: 1.28 * width, height: width }
}

// The numbers on each board, in rows from the bottom, going just by where things are.
pub fn read_boards(frames: [Area], sheep: [Figure]) -> List<List<List<Int>>> {
  frames.map(frame => {
    var rows = List<List<Int>>(), last_y: F64? = none
    framed = sheep.filter(it => is_within(area_of_sheep(it.at, it.width), frame))
    for figure in framed.sorted_by(it => (-it.at.y, it.at.x)) {
      if last_y != figure.at.y { rows.push([]) }
      last_y = figure.at.y
      edit row = rows[rows.size - 1]
      expect ((figure.at.x - frame.left) / figure.width).floor() == F64(row.size)
      row.push(figure.number)
    }

    rows
  })
}

pub fn expect_a_whole_sign(frames: [Area], sheep: [Figure], width: Width, count: Int) {
  cut = read_boards(frames, sheep)
  expect cut.flat_map(rows => copy rows) == List.filled_by(count.ceil_div(width), row => {
    List.filled_by(min(width, count - row * width), column => row * width + column + 1)
  })

  expect 1 <= cut[cut.size - 1].size <= cut[0].size
  for i in 1..cut.size {
    expect cut[i - 1].size == cut[0].size
    expect frames[i].left - frames[i - 1].left - frames[i - 1].width > sheep[0].width - 0.001
  }
}

// Where to look for each of the thousand. What's there has to be read from the canvas.
pub fn places_on(tab: BrowserTab, width: Width) -> List<Figure> {
  night = Night(Sign(2, 2, width), head_start: 1000)
  Overview(stage_of(tab), night).figures(night)
}

// A letter for each place in counting order, up to the last that has a sheep in it.
pub fn coats_on_boards(tab: BrowserTab, width: Width) -> Text {
  stage = stage_of(tab)
  places_on(tab, width)
    .map(place => {
      // A sheep without numerals has a larger face, and bare wool in their place.
      y = if place.width * stage.scale < 16.0 { 0.0 } else { -21.0 }
      letter_for(color_on(tab, stage, place, -16.0, y))
    })
    .join("")
    .trim_end()
}
