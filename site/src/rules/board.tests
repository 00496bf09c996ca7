import ./parcel { Snail }
import ./samples { front, letter, square }

fn walk(edit board: Board, snail: Int, squares: [Square]) {
  for to in squares { expect board.step(snail, to) is none }
}

test "the parcel is solved once the last snail is on its stamp" {
  var board = letter()
  walk(edit board, 0, [front(1, 2), front(1, 1), front(2, 1), front(2, 2), front(3, 2)])
  expect board.is_home(0) and not board.is_solved()
  walk(edit board, 1, [front(1, 0)])
  expect board.is_solved()

  // Of 38 squares, one is the address and eight have trails.
  expect board.bare_count() == 29
  expect board.step(0, front(3, 1)) == :already_home
}

test "each kind of bad step is refused for its own reason" {
  var board = letter()
  expect board.step(0, front(0, 1)) == :address
  expect board.step(0, front(1, 1)) == :too_far
  walk(edit board, 0, [front(1, 2)])
  expect board.step(0, front(2, 2)) == :taut_string
  expect board.step(0, front(0, 2)) == :trail
  walk(edit board, 0, [front(1, 1)])
  expect board.step(0, front(1, 0)) == :wrong_stamp
  walk(edit board, 0, [front(2, 1), front(2, 0)])
  expect board.step(0, front(1, 0)) == :taut_string
}

test "trails can't meet round the side, until one is taken back" {
  var board = letter()
  walk(edit board, 0, [square(0, 2, 0, :left), square(0, 1, 0, :left)])
  walk(edit board, 1, [square(0, 0, 0, :left)])
  expect board.step(1, square(0, 1, 0, :left)) == :trail
  board.shorten(0, 2)
  walk(edit board, 1, [square(0, 1, 0, :left)])
}

test "a snail can't start on the address, in the air, or on another snail" {
  var parcel = letter().parcel
  parcel.snails.push(Snail {
    start: each(front(0, 1), front(9, 9), front(0, 0)),
    stamp: front(3, 0),
  })

  expect Board.start(parcel) is none
}
