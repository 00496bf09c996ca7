import random
import ../making/puzzle { Puzzle }
import ./samples { bertie, front, letter, muddled, poppy, rerouted, square, squares, walked }

test "one hint for each snail solves a parcel, whatever muddle it's in" {
  solution = Puzzle.numbered(6).solution
  var rng = random.new(each(0..10))
  var board = muddled(solution.cleared(), 200, edit rng)
  for _ in 0..5 {
    help(edit board, solution, snail_to_help(board, solution, rng.below(5)) else break)
  }

  expect board == solution and snail_to_help(board, solution, 0) is none
}

test "the chosen snail is helped first" {
  solution = Puzzle.numbered(1).solution
  var board = solution.cleared()
  expect snail_to_help(board, solution, 2) == 2
  help(edit board, solution, 2)
  expect snail_to_help(board, solution, 2) == 0
}

test "a snail that got home by another way is helped last, even if it's chosen" {
  solution = Puzzle.numbered(1).solution
  var board = solution.cleared()
  expect leading.walk(edit board, 2, [square(2, 0, 2, :front), square(1, 0, 2, :front)]) is none
  expect board.is_home(2) and snail_to_help(board, solution, 2) == 0
}

test "a trail that's in a hint's way keeps its squares up to there" {
  var solution = letter(), board = letter()
  (top, middle, bottom) = (square(0, 2, 0, :left), square(0, 1, 0, :left), square(0, 0, 0, :left))
  expect leading.walk(edit solution, 0, [top, middle]) is none
  expect leading.walk(edit board, 1, [bottom, middle, square(0, 1, 0, :back)]) is none
  help(edit board, solution, 0)
  expect board.trails == [[front(0, 2), top, middle], [front(0, 0), bottom]]
}

test "a nudge goes back to where the snail went astray, and cuts only what's on its three squares" {
  solution = Puzzle.numbered(1).solution
  var board = walked(solution.cleared(), poppy, "211 top, 211 right")
  board = walked(board, bertie, "130 right, 120 right, 210 top, 210 right")
  nudge(edit board, solution, poppy)
  expect board.trails[poppy] == squares("212 top, 211 top, 210 top, 210 back, 110 back")
  expect board.trails[bertie] == squares("130 top, 130 right, 120 right")
}

// A slow model of a nudge, on plain lists. The snail backs up until it's on the way, and takes the
// next three squares of that. Any trail that's on those squares backs off them.
fn nudged(take trails: List<List<Square>>, snail: Int, way: [Square]) -> List<List<Square>> {
  while not way.starts_with(trails[snail]) { _ = trails[snail].pop() }
  next = way[trails[snail].size..min(trails[snail].size + 3, way.size)]
  for edit trail in trails {
    while trail.any(square => next.has(square)) { _ = trail.pop() }
  }

  trails[snail].extend(next)
  trails
}

test "nudges take a muddle or another solution to first class, whoever is chosen" {
  set_time_limit(2m)
  solution = Puzzle.numbered(each(1, 3, 6, 12)).solution
  var rng = random.new(each(0..4))
  for start in [muddled(solution.cleared(), 200, edit rng), rerouted(solution, edit rng)] {
    var board = copy start
    for _ in 0..solution.trails.sum(trail => trail.size.ceil_div(3)) {
      snail = snail_to_help(board, solution, rng.below(board.trails.size)) else break
      wanted = nudged(board.trails, snail, solution.trails[snail])
      nudge(edit board, solution, snail)
      expect board.trails == wanted
    }

    expect board.is_solved() and board.bare_count() == 0
  }
}
