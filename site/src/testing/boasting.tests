// Reads who gloats from the ribbons, the keepers' faces and what a screen reader is told.
import test_tabs { BoundingBox, BrowserTab, TestColor, css }
import ../paint/alphabet { glyph_of, width_of }
import ../paint/lettering { script }
import ../paint/ribbons { arch }
import ../rules/counts { Keeper }
import ../rules/motion { Point }
import ../rules/night { Night }
import ../rules/pattern { Sign }
import ../scene/boasts { Boast }
import ../scene/flying { between_the_portraits, placing_of }
import ../scene/overview { portrait_at }
import ../scene/poses { Attitude }
import ../scene/shot { Shot }
import ../scene/stage { Placing }
import ./looking { color_in, stage_of }

fn alone(keeper: Keeper, words: Str) -> Boast { Boast { keeper, words, is_tied: false } }

// These are written out again, as a check on the page's own.
pub const all_boasts = [
  alone(:baker, "Perfectly sliced!"),
  alone(:baker, "Behold my awning!"),
  alone(:baker, "Straight as a baguette!"),
  alone(:baker, "The upper crust!"),
  alone(:baker, "Rise to that, barber!"),
  alone(:barber, "A cut above!"),
  alone(:barber, "Combed to perfection!"),
  alone(:barber, "Not a hair out of place!"),
  alone(:barber, "Such a neat parting!"),
  alone(:barber, "Sharp as a razor!"),
  Boast { keeper: :baker, words: "Mine are straighter!", is_tied: true },
  Boast { keeper: :barber, words: "Stop splitting hairs!", is_tied: true },
]

// Where the brush comes down for each stroke of these words, from the middle of their baseline.
pub fn stroke_starts(words: Str, bend: F64) -> List<Point> {
  var starts = List<Point>(), left = -width_of(words) / 2.0
  for letter in words.chars {
    glyph = glyph_of(letter)
    parts = glyph.strokes.replace("M", "M ").replace("-", " -").words().list()
    for i, part in parts {
      if part != "M" { continue }
      x = parts[i + 1].to_float() else panic("a stroke starts at a point")
      y = parts[i + 2].to_float() else panic("a stroke starts at a point")
      starts.push(Point { x: left + x - script.slant * y, y: y + bend * (left + x).powi(2) })
    }

    left += glyph.width
  }

  starts
}

// Whether every stroke of a boast has its gold. A ribbon sways, so this tries each angle.
pub fn is_written(boast: Boast, placing: Placing, color_at: fn(F64, F64) -> TestColor) -> Bool {
  (at, size) = (placing.at, placing.size)
  starts = stroke_starts(boast.words, arch).map(it => Point { x: it.x - 3.0, y: it.y + 11.0 })
  List.filled_by(13, i => 0.002 * F64(i - 6)).any(sway => {
    starts.all(start => {
      x = at.x + size * (start.x - sway * start.y)
      y = at.y + size * (start.y + sway * start.x)
      color = color_at(x, y)
      color.r > 160 and color.g > 140
    })
  })
}

// The boasts that can be read in full in a picture. `place` only says where to look for each.
pub fn read_boasts(place: fn(Boast) -> Placing, color_at: fn(F64, F64) -> TestColor) -> List<Text> {
  all_boasts.filter(boast => is_written(boast, place(boast), color_at)).map(boast => boast.words)
}

// The canvas has to have been sharpened.
pub fn read_ribbons_at(tab: BrowserTab, place: fn(Boast) -> Placing) -> List<Text> {
  stage = stage_of(tab)
  read_boasts(place, (x, y) => color_in(tab, stage, x, y))
}

// This is for the close view, when it hasn't been scrolled.
pub fn read_ribbons(tab: BrowserTab) -> List<Text> {
  shot = Shot(stage_of(tab), Night(Sign(2, 2, 2)))
  read_ribbons_at(tab, boast => placing_of(boast, shot))
}

// A box around each letter of a boast, with its shadow and room to sway, and one for its signature.
pub fn boxes_of_letters(boast: Boast, placing: Placing) -> List<BoundingBox> {
  var boxes = List<BoundingBox>(), left = -width_of(boast.words) / 2.0 - 3.0
  for letter in boast.words.chars {
    width = glyph_of(letter).width
    depth = if letter is 'f' | 'g' | 'p' | 'y' | 'R' | ',' { 28.0 } else { 15.0 }
    bottom = depth + arch * left * left + 0.012 * left.abs()
    boxes.push(BoundingBox { x: left - 4.0, y: -31.0, width: width + 12.0, height: bottom + 31.0 })
    left += width
  }

  if not boast.is_tied {
    boxes.push(BoundingBox { x: -64.0, y: 36.0, width: 128.0, height: 22.0 })
  }

  boxes.map(box => BoundingBox {
    x: placing.at.x + placing.size * box.x,
    y: placing.at.y + placing.size * box.y,
    width: placing.size * box.width,
    height: placing.size * box.height,
  })
}

// Where any of the twelve boasts would have its letters.
pub fn lettering_in_pixels(shot: Shot) -> List<BoundingBox> {
  scale = shot.stage.scale
  all_boasts
    .flat_map(boast => boxes_of_letters(boast, placing_of(boast, shot)))
    .map(box => BoundingBox {
      x: scale * box.x,
      y: scale * box.y,
      width: scale * box.width,
      height: scale * box.height,
    })
}

// Tells a face by the white of an eye, and by how far the mouth is open. A sleeper's lamp is out.
fn read_face(tab: BrowserTab, at: Point, size: F64) -> Attitude {
  stage = stage_of(tab)
  colors = [(-13.5, -6.0), (-1.6, 23.0), (0.0, 27.0), (38.0, -30.0)].map(((across, down)) => {
    color_in(tab, stage, at.x + size * across, at.y + size * down)
  })

  if colors[3].b > colors[3].r + 40 { return :asleep }
  if colors[0].b < 220 { return :gloating }
  if colors[1].g > 80 { return :sulking }
  if colors[2].g > 80 { :counting } else { :aghast }
}

pub fn read_faces(tab: BrowserTab) -> (Attitude, Attitude) {
  stage = stage_of(tab)
  faces = Keeper.all.map(keeper => {
    read_face(tab, Point { x: stage.shop_x(keeper) - 14.0, y: stage.lane_y - 116.0 }, 1.0)
  })

  (faces[0], faces[1])
}

// The faces and the ribbons, for someone who has stepped back.
pub fn read_from_afar(tab: BrowserTab) -> (List<Attitude>, List<Text>) {
  stage = stage_of(tab)
  faces = Keeper.all.map(keeper => {
    at = portrait_at(keeper, stage)
    read_face(tab, Point { ..at, y: at.y + 10.0 }, 0.88)
  })

  (faces, read_ribbons_at(tab, boast => between_the_portraits(boast, stage)))
}

pub fn announced(tab: BrowserTab) -> List<Text> { tab.texts(css("[role=status] p")) }
