import random
import ../making/puzzle { Puzzle }
import ../rules/samples { rerouted }

test "a postmark can rise from delivered to first class, and is for that parcel alone" {
  solution = Puzzle.numbered(1).solution
  var progress = Progress(), begun = copy solution, rng = random.new(1)
  begun.shorten(2, 1)
  hasty = rerouted(solution, edit rng)
  plays = [
    (begun, Mark.begun),
    (solution.cleared(), Mark.waiting),
    (hasty, Mark.delivered),
    (begun, Mark.delivered),
    (solution, Mark.first_class),
    (hasty, Mark.first_class),
  ]
  for (board, mark) in plays {
    progress.record(1, board)
    expect progress.mark(1) == mark and progress.mark(2) == :waiting
  }
}
