// Stands the boards in a part of a picture, with the sheep as large as fits.
import ../rules/boards { Boards }
import ../rules/motion { Point }
import ../rules/pen { Number, Width, sheep_across }

pub data Area { left: F64, top: F64, width: F64, height: F64 }

// `corner` is the first board's bottom left, and `scale` turns its lengths into the picture's.
pub data Hanging { boards: Boards, corner: Point, scale: F64 }

// Of the cuts that give the largest sheep, this takes the one with the fewest boards.
pub fn Hanging.new(width: Width, count: Number, room: Area, widest_sheep: F64? = none) -> Hanging {
  claim result.boards.width == width and result.boards.count == count

  rows = count.ceil_div(width)
  var best = hang(Boards { width, count, rows_each: rows }, room, widest_sheep)
  for pieces in 2..=rows {
    other = hang(Boards { width, count, rows_each: rows.ceil_div(pieces) }, room, widest_sheep)
    if other.scale > best.scale { best = other }

    // The boards have filled the room from side to side, so more would be smaller still.
    if other.scale < best.scale { break }
  }

  best
}

pub fn hang(cut: Boards, room: Area, widest_sheep: F64?) -> Hanging {
  outline = cut.outline()
  var scale = min(room.width / F64(outline.right), room.height / F64(outline.top))
  if widest_sheep is some(limit) { scale = min(scale, limit / F64(sheep_across)) }
  x = room.left + (room.width - scale * F64(outline.right)) / 2.0
  Hanging { boards: cut, corner: Point { x, y: room.top + room.height }, scale }
}

pub fn Hanging.sheep_width(self) -> F64 { @scale * F64(sheep_across) }

pub fn Hanging.middle_of(self, number: Number) -> Point {
  block = @boards.block_of(number)
  Point {
    x: @corner.x + @scale * F64(block.left + block.right) / 2.0,
    y: @corner.y - @scale * F64(block.bottom + block.top) / 2.0,
  }
}

pub fn Hanging.frames(self) -> List<Area> {
  List.filled_by(@boards.board_count(), board => {
    frame = @boards.frame_of(board)
    Area {
      left: @corner.x + @scale * F64(frame.left),
      top: @corner.y - @scale * F64(frame.top),
      width: @scale * F64(frame.right - frame.left),
      height: @scale * F64(frame.top - frame.bottom),
    }
  })
}
