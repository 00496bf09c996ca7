import random
import ../making/puzzle { Puzzle }
import ./samples { muddled }

test "one hint for each snail solves a parcel, whatever muddle it's in" {
  solution = Puzzle.numbered(6).solution
  var rng = random.new(each(0..10))
  var board = muddled(solution.cleared(), 200, edit rng)
  for _ in 0..5 {
    help(edit board, solution, snail_to_help(board, solution, rng.below(5)) else break)
  }

  expect board == solution and snail_to_help(board, solution, 0) is none
}

test "the chosen snail is helped first" {
  solution = Puzzle.numbered(1).solution
  var board = solution.cleared()
  expect snail_to_help(board, solution, 2) == 2
  help(edit board, solution, 2)
  expect snail_to_help(board, solution, 2) == 0
}
