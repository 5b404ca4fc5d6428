import ../testing/whole_sign { area_of_sheep, is_within }

type Side = Int where 1 <= it <= 5000

test "the boards fit their room, and no other cut has larger sheep" (
  width: Width,
  count: Number,
  across: Side,
  down: Side,
) {
  room = Area { left: 30.0, top: 70.0, width: F64(across), height: F64(down) }
  hung = Hanging(width, count, room)
  frames = hung.frames()
  for frame in frames { expect is_within(frame, room) }
  for number in 1..=count {
    frame = frames[(number - 1) / width / hung.boards.rows_each]
    expect is_within(area_of_sheep(hung.middle_of(number), hung.sheep_width()), frame)
  }

  for rows_each in 1..=count {
    expect hang(Boards { width, count, rows_each }, room, none).scale <= hung.scale
  }
}
