// Reads the ribbons' words back from the canvas.
import test_tabs { BrowserTab, css, wait }
import ../looking { open_paused, sharpen, stage_of }
import ../rules/counts { Keeper }
import ../rules/night { Night }
import ../rules/pattern { Sign }
import ./alphabet { glyph_of }

with test_tabs

fn alone(keeper: Keeper, words: Str) -> Boast { Boast { keeper, words, is_tied: false } }

const all_boasts = [
  alone(:baker, "Perfectly sliced!"),
  alone(:baker, "Behold my awning!"),
  alone(:baker, "Straight as a baguette!"),
  alone(:baker, "The upper crust!"),
  alone(:baker, "Rise to that, barber!"),
  alone(:barber, "A cut above!"),
  alone(:barber, "Combed to perfection!"),
  alone(:barber, "Not a hair out of place!"),
  alone(:barber, "Such a neat parting!"),
  alone(:barber, "Sharp as a razor!"),
  Boast { keeper: :baker, words: "Mine are straighter!", is_tied: true },
  Boast { keeper: :barber, words: "Stop splitting hairs!", is_tied: true },
]

// Where the brush comes down for each stroke of these words, from the middle of their ribbon.
fn stroke_starts(words: Str) -> List<Point> {
  var starts = List<Point>(), left = -width_of(words) / 2.0
  for letter in words.chars {
    glyph = glyph_of(letter)
    parts = glyph.strokes.replace("M", "M ").replace("-", " -").words().list()
    for i, part in parts {
      if part != "M" { continue }
      x = parts[i + 1].to_float() else panic("a stroke starts at a point")
      y = parts[i + 2].to_float() else panic("a stroke starts at a point")
      starts.push(Point {
        x: left + x - script.slant * y - 3.0,
        y: y + arch * (left + x).powi(2) + 11.0,
      })
    }

    left += glyph.width
  }

  starts
}

// Whether every stroke of a boast has its gold. A ribbon sways, so this tries each angle.
fn is_written(tab: BrowserTab, shot: Shot, boast: Boast) -> Bool {
  ((at, size), starts) = (placing_of(boast, shot), stroke_starts(boast.words))
  List.filled_by(13, i => 0.002 * F64(i - 6)).any(sway => {
    starts.all(start => {
      x = at.x + size * (start.x - sway * start.y)
      y = at.y + size * (start.y + sway * start.x)
      color = tab.color_at(css("canvas"), x * shot.stage.scale, y * shot.stage.scale)
      color.r > 160 and color.g > 140
    })
  })
}

// The boasts that can be read in full on a sharpened canvas that hasn't been scrolled.
pub fn read_ribbons(tab: BrowserTab) -> List<Text> {
  shot = Shot(stage_of(tab), Night(Sign(2, 2, 2)))
  all_boasts.filter(boast => is_written(tab, shot, boast)).map(boast => boast.words)
}

test "a keeper's second ribbon has its own words" {
  set_time_limit(120s)
  tab = open_paused("/")
  sharpen(tab)
  wait(400ms)
  expect read_ribbons(tab) == ["Straight as a baguette!"]
  for _ in 0..3 { tab.press_in("The pen's fence", "left") }
  wait(1200ms)
  expect read_ribbons(tab) == ["Rise to that, barber!"]
}

// This is all one visit, so that a picture that's kept from an earlier ribbon would show.
test "each of the twelve boasts reads on the canvas as it does to a screen reader" {
  set_time_limit(240s)
  tab = open_paused("/?baker=2&barber=12&pen=12")
  sharpen(tab)

  // A tie, and the baker's five. Then the keepers swap counts, for the barber's five.
  turns = [("Decrease the pen's width", 0)]
    + List.filled(5, ("Decrease the pen's width", 2))
    + [("Increase the baker's count", 10), ("Decrease the barber's count", 10)]
    + List.filled(4, ("Increase the pen's width", 2))

  var seen = Set<Text>()
  for (button, clicks) in turns {
    for _ in 0..clicks { tab.click(button) }
    wait(1200ms)
    (painted, told) = (read_ribbons(tab), tab.texts(css("[role=status] p")))
    expect painted.size == told.size
    for i, words in painted {
      expect told[i].ends_with(" gloats: {words}")
      seen.add(words)
    }
  }

  expect seen.size == 12
}
