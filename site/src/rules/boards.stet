// The whole sign is the heap, cut between rows into boards that stand side by side. Lengths here
// are in hundredths of a sheep's width, across from the first board's left and up from the ground.
import ./pen { Number, Width, place_of, sheep_across, sheep_up }

// From the sheep to the outside of their frame, which leaves room for ears and wool.
const margin = 28

// Boards for `count` sheep. The last has just the rows that are left for it.
pub data Boards { width: Width, count: Number, rows_each: Number }

pub data Block { left: Int, bottom: Int, right: Int, top: Int }

spec fn Block.holds(self, inner: Block) -> Bool {
  @left <= inner.left < inner.right <= @right and @bottom <= inner.bottom < inner.top <= @top
}

// Where a sheep is on the sign. Each of these counts from 0.
data Berth { board: Int, row: Int, column: Int }

fn Boards.berth_of(self, number: Number) -> Berth {
  claim result.column == place_of(number, @width).column
  claim result.board >= 0 and 0 <= result.row < @rows_each
  claim if number == 1 { result == Berth { board: 0, row: 0, column: 0 } }

  place = place_of(number, @width)
  Berth { board: place.row / @rows_each, row: place.row % @rows_each, column: place.column }
}

// Each sheep is just right of the one before, or starts the next row, or else the next board.
pub proof fn boards_carry_on_the_count(boards: Boards, number: Number, next: Number) {
  require next == number + 1

  spec here = boards.berth_of(number)
  spec there = boards.berth_of(next)
  claim if here.column < boards.width - 1 {
    there.board == here.board and there.row == here.row and there.column == here.column + 1
  } else if here.row < boards.rows_each - 1 {
    there.board == here.board and there.row == here.row + 1 and there.column == 0
  } else {
    there.board == here.board + 1 and there.row == 0 and there.column == 0
  }
}

pub fn Boards.board_count(self) -> Int { @berth_of(@count).board + 1 }

// The outside of a board's frame.
pub fn Boards.frame_of(self, board: Int) -> Block {
  last = @berth_of(@count)
  rows: Int = if board == last.board { last.row + 1 } else { @rows_each }
  across = @width * sheep_across + 2 * margin
  left = board * (across + sheep_across)
  Block { left, bottom: 0, right: left + across, top: rows * sheep_up + 2 * margin }
}

pub fn Boards.block_of(self, number: Number) -> Block {
  berth = @berth_of(number)
  left = @frame_of(berth.board).left + margin + berth.column * sheep_across
  bottom = margin + berth.row * sheep_up
  Block { left, bottom, right: left + sheep_across, top: bottom + sheep_up }
}

pub fn Boards.outline(self) -> Block {
  Block { ..@frame_of(0), right: @frame_of(@board_count() - 1).right }
}

pub proof fn every_sheep_is_framed(boards: Boards, number: Number) {
  require number <= boards.count

  spec board = boards.berth_of(number).board
  claim 0 <= board < boards.board_count()
  claim boards.frame_of(board).holds(boards.block_of(number))
  claim boards.outline().holds(boards.frame_of(board))
}

pub proof fn boards_stand_a_sheep_apart(boards: Boards, board: Int, later: Int) {
  require 0 <= board < later < boards.board_count()
  claim boards.frame_of(later).left - boards.frame_of(board).right >= sheep_across
}

pub proof fn no_two_places_overlap(boards: Boards, one: Number, other: Number) {
  require one != other

  spec a = boards.block_of(one)
  spec b = boards.block_of(other)
  claim a.right <= b.left or b.right <= a.left or a.top <= b.bottom or b.top <= a.bottom
}

expect Boards { width: 13, count: 1000, rows_each: 20 }.berth_of(1000)
  == Berth { board: 3, row: 16, column: 11 }

expect Boards { width: 10, count: 200, rows_each: 20 }.board_count() == 1

expect Boards { width: 10, count: 201, rows_each: 20 }.frame_of(1)
  == Block { left: 1156, bottom: 0, right: 2212, top: 134 }
