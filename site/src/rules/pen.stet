// Where each sheep lies. A place is worked out from a sheep's number and is never stored, so the
// heap has no way to get out of order.

pub const flock_size = 1000
pub const narrowest = 2
pub const widest = 20

// A sheep's proportions, in the pen and on the boards alike.
pub const sheep_across = 100
pub const sheep_up = 78

// The number that's painted on a sheep.
pub type Number = Int where 1 <= it <= flock_size

// How many sheep fit in a row.
pub type Width = Int where narrowest <= it <= widest

// Rows count up from the ground and columns from the left, both from 0.
pub data Place { row: Int, column: Int }

pub fn place_of(number: Number, width: Width) -> Place {
  claim result.row >= 0 and 0 <= result.column < width
  claim if number == 1 { result.row == 0 and result.column == 0 }

  Place { row: (number - 1) / width, column: (number - 1) % width }
}

pub spec fn lies_on(upper: Number, lower: Number, width: Width) -> Bool {
  (top, bottom) = (place_of(upper, width), place_of(lower, width))
  top.column == bottom.column and top.row == bottom.row + 1
}

// Each sheep lies just right of the one before it, or starts the next row if that one ended a row.
pub proof fn sheep_lie_in_counting_order(number: Number, next: Number, width: Width) {
  require next == number + 1

  spec here = place_of(number, width)
  spec there = place_of(next, width)
  claim if here.column < width - 1 {
    there.row == here.row and there.column == here.column + 1
  } else {
    there.row == here.row + 1 and there.column == 0
  }
}

pub proof fn no_two_sheep_share_a_place(one: Number, other: Number, width: Width) {
  claim if place_of(one, width) == place_of(other, width) { one == other }
}

expect place_of(9, 9) == Place { row: 0, column: 8 }
expect place_of(10, 9) == Place { row: 1, column: 0 }
expect place_of(1000, 7) == Place { row: 142, column: 5 }
