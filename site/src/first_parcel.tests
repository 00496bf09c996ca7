// What the tests know of the first parcel, where most of them play.
import ./making/puzzle { Puzzle }
import ./rules/board { Board }
import ./rules/grid { Square }
import ./rules/leading
import ./rules/samples { basil, bertie, poppy, square, walked }

// It's a carton of 3 by 2 by 3, with one of 2 by 2 by 2 on its back left corner.
pub const poppy_start = square(2, 1, 2, :top)
pub const poppy_stamp = square(0, 3, 0, :top)
pub const bertie_start = square(1, 3, 0, :top)
pub const bertie_stamp = square(1, 0, 1, :bottom)
pub const basil_start = square(2, 0, 2, :right)
pub const basil_stamp = square(1, 0, 2, :front)

pub const poppy_way: List<Square> = [
  poppy_start,
  square(1, 1, 2, :top),
  square(0, 1, 2, :top),
  square(0, 2, 1, :front),
  square(0, 3, 1, :front),
  square(0, 3, 1, :top),
  poppy_stamp,
]

pub const basil_way: List<Square> = [basil_start, square(2, 0, 2, :front), basil_stamp]

// Bertie goes down the right side, as far as can be seen at first.
pub const bertie_way: List<Square> = [
  bertie_start,
  square(1, 3, 0, :right),
  square(1, 2, 0, :right),
  square(2, 1, 0, :top),
  square(2, 1, 0, :right),
  square(2, 0, 0, :right),
]

// From there he goes on underneath, to his stamp.
pub const bertie_underneath: List<Square> = [
  square(2, 0, 0, :bottom),
  square(1, 0, 0, :bottom),
  bertie_stamp,
]

// The ways of the short delivery, in the order that they're played.
pub const short_ways: List<(Int, List<Square>)> = [
  (poppy, poppy_way),
  (basil, basil_way),
  (bertie, bertie_way + bertie_underneath),
]

// Poppy takes 6 steps, Bertie 8 and Basil 2, which leaves 37 squares bare.
pub fn short_delivery() -> Board {
  var board = Puzzle.numbered(1).solution.cleared()
  for (snail, way) in short_ways { expect leading.walk(edit board, snail, way[1..]) is none }

  board
}

// The short delivery, with this snail sent another way.
pub fn short_delivery_but(snail: Int, way: Str) -> Board {
  var board = short_delivery()
  board.shorten(snail, 1)
  walked(board, snail, way)
}

// This save has Poppy and Bertie home by those ways, with 39 squares bare.
pub const basil_still_to_go =
  `{"entries":[[1,{"trails":[[2,2,3,3,3,3],[0,1,1,0,1,1,2,3],[]],"is_helped":false}]]}`
