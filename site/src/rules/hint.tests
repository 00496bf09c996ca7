import random
import ../making/puzzle { Puzzle }
import ./samples { front, letter, muddled, square }

test "one hint for each snail solves a parcel, whatever muddle it's in" {
  solution = Puzzle.numbered(6).solution
  var rng = random.new(each(0..10))
  var board = muddled(solution.cleared(), 200, edit rng)
  for _ in 0..5 {
    help(edit board, solution, snail_to_help(board, solution, rng.below(5)) else break)
  }

  expect board == solution and snail_to_help(board, solution, 0) is none
}

test "the chosen snail is helped first" {
  solution = Puzzle.numbered(1).solution
  var board = solution.cleared()
  expect snail_to_help(board, solution, 2) == 2
  help(edit board, solution, 2)
  expect snail_to_help(board, solution, 2) == 0
}

test "a snail that got home by another way is helped last, even if it's chosen" {
  solution = Puzzle.numbered(1).solution
  var board = solution.cleared()
  expect leading.walk(edit board, 2, [square(2, 0, 2, :front), square(1, 0, 2, :front)]) is none
  expect board.is_home(2) and snail_to_help(board, solution, 2) == 0
}

test "a trail that's in a hint's way keeps its squares up to there" {
  var solution = letter(), board = letter()
  (top, middle, bottom) = (square(0, 2, 0, :left), square(0, 1, 0, :left), square(0, 0, 0, :left))
  expect leading.walk(edit solution, 0, [top, middle]) is none
  expect leading.walk(edit board, 1, [bottom, middle, square(0, 1, 0, :back)]) is none
  help(edit board, solution, 0)
  expect board.trails == [[front(0, 2), top, middle], [front(0, 0), bottom]]
}
