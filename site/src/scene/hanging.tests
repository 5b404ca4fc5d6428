type Side = Int where 1 <= it <= 5000

// The thousandth allows for rounding.
pub fn is_within(inner: Area, outer: Area) -> Bool {
  outer.left - 0.001 < inner.left
    and outer.top - 0.001 < inner.top
    and inner.left + inner.width < outer.left + outer.width + 0.001
    and inner.top + inner.height < outer.top + outer.height + 0.001
}

// All of a sheep that's lying down, with its wool and its ears.
pub fn area_of_sheep(at: Point, width: F64) -> Area {
  Area { left: at.x - 0.64 * width, top: at.y - 0.5 * width, width: 1.28 * width, height: width }
}

test "the boards fit their room, and no other cut has larger sheep" (
  width: Width,
  count: Number,
  across: Side,
  down: Side,
) {
  room = Area { left: 30.0, top: 70.0, width: F64(across), height: F64(down) }
  hung = Hanging(width, count, room)
  frames = hung.frames()
  for frame in frames { expect is_within(frame, room) }
  for number in 1..=count {
    frame = frames[(number - 1) / width / hung.boards.rows_each]
    expect is_within(area_of_sheep(hung.middle_of(number), hung.sheep_width()), frame)
  }

  for rows_each in 1..=count {
    expect hang(Boards { width, count, rows_each }, room, none).scale <= hung.scale
  }
}
