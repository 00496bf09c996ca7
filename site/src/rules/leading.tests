import ./samples { front, letter, square }

test "a snail catches up with the pointer by whichever direct way is open" {
  var board = letter()
  expect lead(edit board, 0, front(2, 1)) is none
  expect board.trails[0] == [front(0, 2), front(1, 2), front(1, 1), front(2, 1)]
}

test "a snail that would need a detour stays where it is" {
  var board = letter()
  expect lead(edit board, 0, front(2, 2)) == :taut_string
  expect lead(edit board, 0, front(3, 1)) == :too_far
  expect board == letter()
}

test "leading a snail back along its trail shortens it, even from its stamp" {
  var board = letter()
  for to in [front(2, 1), front(3, 2), front(3, 2)] { expect lead(edit board, 0, to) is none }
  expect board.is_home(0)
  expect lead(edit board, 0, front(1, 1)) is none
  expect board.trails[0] == [front(0, 2), front(1, 2), front(1, 1)]
}

test "a snail that's led past its stamp stops there" {
  var board = letter()
  expect lead(edit board, 1, front(1, 1)) is none
  expect board.trails[1] == [front(0, 0), front(1, 0)]
}

test "the open steps leave out the address" {
  expect open_steps(letter(), 0) == [front(1, 2), square(0, 2, 0, :left), square(0, 2, 0, :top)]
}
