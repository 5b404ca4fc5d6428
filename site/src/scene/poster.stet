// Lays out the poster that "Save" gives. The window has no say in it.
import ../rules/counts { Keeper }
import ../rules/motion { Point }
import ../rules/night { Night }
import ../rules/pen { Number }
import ./backdrop { Backdrop }
import ./boasts { Boast }
import ./figures { Figure, resting_mood, resting_tilt }
import ./hanging { Area, Hanging, hang }
import ./stage { Placing }

// These are in pixels. Few sheep make a small poster, and many make a large one.
const room_for_boards = Area { left: 0.0, top: 0.0, width: 2600.0, height: 1800.0 }
const widest_sheep = 120.0

// These are in units, and a unit is a pixel or more.
const paper_width = 1280.0
pub const paper_middle = paper_width / 2.0
const border = 64.0
const pavement = 36.0

pub data Poster {
  night: Night,  // A still of the one that was saved.
  paper: Backdrop,
  scale: F64,  // The file's pixels for each unit.
  hanging: Hanging,
}

pub fn Poster.new(live_night: Night) -> Poster {
  require live_night.landed_count() > 0
  claim result.night.sign() == live_night.sign()
  claim result.night.landed_count() == live_night.landed_count()
  claim every keeper: Keeper {
    result.night.is_gloating(keeper) == live_night.is_gloating(keeper)
  }

  claim result.hanging.boards.width == live_night.heap.width
  claim result.hanging.boards.count == live_night.landed_count()

  still = Night(live_night.sign(), head_start: live_night.landed_count())
  fitted =
    Hanging(still.heap.width, still.landed_count(), room_for_boards, widest_sheep: widest_sheep)
  outline = fitted.boards.outline()
  inner_width = paper_width - 2.0 * border
  scale = max(fitted.scale * F64(outline.right) / inner_width, 1.0)
  room = Area {
    left: border,
    top: if Keeper.all.any(keeper => still.is_gloating(keeper)) { 470.0 } else { 340.0 },
    width: inner_width,
    height: fitted.scale * F64(outline.top) / scale,
  }

  height = room.top + room.height + pavement
  moon_ceiling = room.top  // The lettering is above this.
  Poster {
    night: still,
    paper: Backdrop(paper_width, height, moon_ceiling),
    scale,
    hanging: hang(fitted.boards, room, none),
  }
}

pub fn Poster.file_name(self) -> Text {
  "sheep-{@night.counts.baker}-{@night.counts.barber}-{@night.heap.width}.png"
}

pub fn Poster.figures(self) -> List<Figure> {
  // Each landed sheep is there once, in its coat and lying in its place, and no other is.
  claim result.size == @night.landed_count()
  claim every i in 0..result.size {
    result[i].number == i + 1 and result[i].coat == @night.counts.coat_of(i + 1)
  }

  claim every figure in result {
    figure.kick is none and identical(figure.at, @hanging.middle_of(figure.number))
  }

  List.filled_by(@night.landed_count(), i => @figure_of(i + 1))
}

fn Poster.figure_of(self, number: Number) -> Figure {
  coat = @night.coat_of(number)
  Figure {
    number,
    coat,
    at: @hanging.middle_of(number),
    width: @hanging.sheep_width(),
    mood: resting_mood(number, coat, (@hanging.boards.count - number) / @night.heap.width),
    tilt: resting_tilt(number),
  }
}

pub fn placing_on_poster(boast: Boast) -> Placing {
  if not boast.is_tied {
    return Placing { at: Point { x: paper_middle, y: 376.0 }, size: 1.2 }
  }

  Placing { at: Point { x: on_the_side_of(boast.keeper, 295.0), y: 380.0 }, size: 1.1 }
}

pub fn portrait_on_poster(keeper: Keeper) -> Placing {
  Placing { at: Point { x: on_the_side_of(keeper, 410.0), y: 236.0 }, size: 1.4 }
}

// The baker has the left of the paper, and the barber has the right.
fn on_the_side_of(keeper: Keeper, from_the_middle: F64) -> F64 {
  paper_middle + (if keeper == :baker { -from_the_middle } else { from_the_middle })
}
