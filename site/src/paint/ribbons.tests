// Reads the ribbons' words back from the canvas.
import test_tabs { BoundingBox, BrowserTab, TestColor, css, wait }
import ../looking { open_paused, sharpen, stage_of, stampede_for, tally_of }
import ../rules/counts { Keeper }
import ../rules/motion { Point }
import ../rules/night { Night }
import ../rules/pattern { Sign }
import ../scene/flying { placing_of }
import ../scene/watching { Screen }
import ./alphabet { glyph_of }
import ../scene/shot { Shot }

with test_tabs

fn alone(keeper: Keeper, words: Str) -> Boast { Boast { keeper, words, is_tied: false } }

const all_boasts = [
  alone(:baker, "Perfectly sliced!"),
  alone(:baker, "Behold my awning!"),
  alone(:baker, "Straight as a baguette!"),
  alone(:baker, "The upper crust!"),
  alone(:baker, "Rise to that, barber!"),
  alone(:barber, "A cut above!"),
  alone(:barber, "Combed to perfection!"),
  alone(:barber, "Not a hair out of place!"),
  alone(:barber, "Such a neat parting!"),
  alone(:barber, "Sharp as a razor!"),
  Boast { keeper: :baker, words: "Mine are straighter!", is_tied: true },
  Boast { keeper: :barber, words: "Stop splitting hairs!", is_tied: true },
]

// Where the brush comes down for each stroke of these words, from the middle of their baseline.
pub fn stroke_starts(words: Str, bend: F64) -> List<Point> {
  var starts = List<Point>(), left = -width_of(words) / 2.0
  for letter in words.chars {
    glyph = glyph_of(letter)
    parts = glyph.strokes.replace("M", "M ").replace("-", " -").words().list()
    for i, part in parts {
      if part != "M" { continue }
      x = parts[i + 1].to_float() else panic("a stroke starts at a point")
      y = parts[i + 2].to_float() else panic("a stroke starts at a point")
      starts.push(Point { x: left + x - script.slant * y, y: y + bend * (left + x).powi(2) })
    }

    left += glyph.width
  }

  starts
}

// Whether every stroke of a boast has its gold. A ribbon sways, so this tries each angle.
fn is_written(boast: Boast, placing: Placing, color_at: fn(F64, F64) -> TestColor) -> Bool {
  (at, size) = (placing.at, placing.size)
  starts = stroke_starts(boast.words, arch).map(it => Point { x: it.x - 3.0, y: it.y + 11.0 })
  List.filled_by(13, i => 0.002 * F64(i - 6)).any(sway => {
    starts.all(start => {
      x = at.x + size * (start.x - sway * start.y)
      y = at.y + size * (start.y + sway * start.x)
      color = color_at(x, y)
      color.r > 160 and color.g > 140
    })
  })
}

// The boasts that can be read in full in a picture. `place` only says where to look for each.
pub fn read_boasts(place: fn(Boast) -> Placing, color_at: fn(F64, F64) -> TestColor) -> List<Text> {
  all_boasts.filter(boast => is_written(boast, place(boast), color_at)).map(boast => boast.words)
}

// The canvas has to have been sharpened.
pub fn read_ribbons_at(tab: BrowserTab, place: fn(Boast) -> Placing) -> List<Text> {
  scale = stage_of(tab).scale
  read_boasts(place, (x, y) => tab.color_at(css("canvas"), x * scale, y * scale))
}

// This is for the close view, when it hasn't been scrolled.
pub fn read_ribbons(tab: BrowserTab) -> List<Text> {
  shot = Shot(stage_of(tab), Night(Sign(2, 2, 2)))
  read_ribbons_at(tab, boast => placing_of(boast, shot))
}

test "a keeper's second ribbon has its own words" {
  set_time_limit(120s)
  tab = open_paused("/")
  sharpen(tab)
  wait(400ms)
  expect read_ribbons(tab) == ["Straight as a baguette!"]
  for _ in 0..3 { tab.press_in("The pen's fence", "left") }
  wait(1200ms)
  expect read_ribbons(tab) == ["Rise to that, barber!"]
}

// This is all one visit, so that a picture that's kept from an earlier ribbon would show.
test "each of the twelve boasts reads on the canvas as it does to a screen reader" {
  set_time_limit(240s)
  tab = open_paused("/?baker=2&barber=12&pen=12")
  sharpen(tab)

  // A tie, and the baker's five. Then the keepers swap counts, for the barber's five.
  turns = [("Decrease the pen's width", 0)]
    + List.filled(5, ("Decrease the pen's width", 2))
    + [("Increase the baker's count", 10), ("Decrease the barber's count", 10)]
    + List.filled(4, ("Increase the pen's width", 2))

  var seen = Set<Text>()
  for (button, clicks) in turns {
    for _ in 0..clicks { tab.click(button) }
    wait(1200ms)
    (painted, told) = (read_ribbons(tab), tab.texts(css("[role=status] p")))
    expect painted.size == told.size
    for i, words in painted {
      expect told[i].ends_with(" gloats: {words}")
      seen.add(words)
    }
  }

  expect seen.size == 12
}

// The box around a ribbon's words, in pixels.
fn box_of_words(boast: Boast, shot: Shot) -> BoundingBox {
  (placing, scale) = (placing_of(boast, shot), shot.stage.scale)
  (length, unit) = (width_of(boast.words), placing.size * scale)
  BoundingBox {
    x: placing.at.x * scale - length / 2.0 * unit,
    y: placing.at.y * scale - 27.0 * unit,
    width: length * unit,
    height: 60.0 * unit,
  }
}

test "however far the view has scrolled, every boast is in the picture" {
  night = Night(Sign(3, 4, 9), head_start: 1000)
  for screen in Screen.all {
    for below in 0..1000 {
      for boast in all_boasts {
        box = box_of_words(boast, Shot(screen.stage(), night, lookout: F64(below)))
        expect 0.0 < box.x < screen.across - box.width and 0.0 < box.y < screen.down - box.height
      }
    }
  }
}

test "ribbons can be read all the way down to sheep 1, clear of the button and the knob" {
  set_time_limit(240s)
  (width, boasts) = each((9, all_boasts[2..3]), (12, all_boasts[10..]))
  tab = open_paused("/?pen={width}")
  stampede_for(tab, 25s)
  night = Night(Sign(3, 4, width), head_start: tally_of(tab))
  for screen in [Screen.low_laptop, :phone] {
    tab.resize(screen.window.0, screen.window.1, pixel_ratio: 3.0)
    wait(200ms)
    var shot = Shot(stage_of(tab), night)
    for pixels in [20.0, 50.0, 50.0, 5000.0] {
      tab.scroll_by(css("canvas"), 0.0, pixels)
      wait(200ms)
      shot = Shot(shot.stage, night, lookout: shot.lookout_after(night, -pixels / shot.stage.scale))
      expect read_ribbons_at(tab, it => placing_of(it, shot)) == boasts.map(it => it.words)
      for boast in boasts {
        expect not box_of_words(boast, shot).overlaps(tab.bounding_box("Back to the top"))
        expect not box_of_words(boast, shot).overlaps(tab.bounding_box("The pen's fence"))
      }
    }

    expect shot.altitude() == 0.0
    tab.click("Back to the top")
  }
}
