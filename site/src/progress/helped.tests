import random
import ../making/puzzle { Puzzle }
import ../rules/samples { rerouted }

test "a postmark is unaided only if there has been no help since the parcel was started over" {
  solution = Puzzle.numbered(1).solution
  var progress = Progress(), rng = random.new(1)
  hasty = rerouted(solution, edit rng)
  progress.record(1, hasty)
  expect progress.unaided(1) == :delivered and not progress.is_helped(1)

  // Rubbing the trails out by hand isn't starting over.
  progress.record(1, hasty, brings_help: true)
  for board in [solution.cleared(), solution] { progress.record(1, board) }
  expect (progress.mark(1), progress.unaided(1)) == (:first_class, :delivered)
  expect progress.is_helped(1) and not progress.is_helped(2)
  progress.start_over(1, solution.parcel)
  expect progress.restore(1, solution.parcel) == solution.cleared()
    and progress.mark(1) == :first_class
  for board in [solution, hasty] { progress.record(1, board) }
  expect progress.unaided(1) == :first_class and progress.unaided(2) == :waiting
}

test "in a save from before Nudge, damaged or not, nothing is unaided and any steps count as helped" {
  earlier = """
    \{"current":{each(1, 121)},"entries":[
    [1,\{"mark":"begun","trails":[[],[3],[]]}],
    [2,\{"mark":"first_class","trails":[[],[],[],[]]}]]}
    """
  var progress = Progress.from_json(earlier) else panic("it can be read")
  expect progress.is_helped(1) and not progress.is_helped(2)
  expect progress.mark(2) == :first_class and progress.unaided(2) == :waiting
  progress.record(1, Puzzle.numbered(1).solution.cleared())
  expect progress.is_helped(1)
}
