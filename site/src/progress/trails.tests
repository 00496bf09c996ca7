import random
import ../making/puzzle { Puzzle }
import ../rules/samples { front, letter, muddled }

test "trails read back as they were saved, and starting over keeps the postmark" {
  solution = Puzzle.numbered(8).solution
  var progress = Progress {}
  progress.record(8, solution)
  expect json.decode<Progress>(json.encode(progress)).restore(8, solution.parcel) == solution
  progress.record(8, solution.cleared())
  expect progress.restore(8, solution.parcel) == solution.cleared()
  expect progress.mark(8) == :first_class and progress.mark(7) == :waiting
}

test "a saved trail that breaks a rule stops there, and one with no snail is ignored" {
  var progress = Progress {}
  progress.entries[1] = Entry { trails: [[0, 0, 1], [3], [0]] }
  expect progress.restore(1, letter().parcel).trails == [[front(0, 2), front(1, 2)], [front(0, 0)]]
}

test "several parcels each keep their own latest trails, from one visit to the next" {
  solutions = [Puzzle.numbered(1), Puzzle.numbered(3), Puzzle.numbered(6)].map(one => one.solution)
  var rng = random.new(each(0..5)), saved = json.encode(Progress())
  var boards = solutions.map(solution => solution.cleared())
  for _ in 0..12 {
    played = rng.below(boards.size)
    boards[played] = muddled(solutions[played].cleared(), rng.below(80), edit rng)
    var progress = json.decode<Progress>(saved)
    progress.record(played, boards[played])
    saved = json.encode(progress)
    for number, board in boards {
      expect progress.restore(number, solutions[number].parcel) == board
    }
  }
}
