import random
import ./making/puzzle { Puzzle }
import ./rules/samples { front, letter, muddled, rerouted }

test "trails read back as they were saved, and starting over keeps the postmark" {
  solution = Puzzle.numbered(8).solution
  var progress = Progress {}
  progress.record(8, solution)
  expect json.decode<Progress>(json.encode(progress)).restore(8, solution) == solution
  progress.record(8, solution.cleared())
  expect progress.restore(8, solution) == solution.cleared()
  expect progress.mark(8) == :first_class and progress.mark(7) == :waiting
}

test "a saved trail that breaks a rule stops there, and one with no snail is ignored" {
  var progress = Progress {}
  progress.entries[1] = Entry { trails: [[0, 0, 1], [3], [0]] }
  expect progress.restore(1, letter()).trails == [[front(0, 2), front(1, 2)], [front(0, 0)]]
}

test "a postmark can rise from delivered to first class, and is for that parcel alone" {
  solution = Puzzle.numbered(1).solution
  var progress = Progress(), begun = copy solution, rng = random.new(1)
  begun.shorten(2, 1)
  hasty = rerouted(solution, edit rng)
  plays = [
    (begun, Mark.begun),
    (solution.cleared(), Mark.waiting),
    (hasty, Mark.delivered),
    (begun, Mark.delivered),
    (solution, Mark.first_class),
    (hasty, Mark.first_class),
  ]
  for (board, mark) in plays {
    progress.record(1, board)
    expect progress.mark(1) == mark and progress.mark(2) == :waiting
  }
}

test "several parcels each keep their own latest trails, from one visit to the next" {
  solutions = [Puzzle.numbered(1), Puzzle.numbered(3), Puzzle.numbered(6)].map(one => one.solution)
  var rng = random.new(each(0..5)), saved = json.encode(Progress())
  var boards = solutions.map(solution => solution.cleared())
  for _ in 0..12 {
    played = rng.below(boards.size)
    boards[played] = muddled(solutions[played].cleared(), rng.below(80), edit rng)
    var progress = json.decode<Progress>(saved)
    progress.record(played, boards[played])
    saved = json.encode(progress)
    for number, board in boards { expect progress.restore(number, solutions[number]) == board }
  }
}

test "whichever value of a save is spoiled, all the others are kept" {
  var progress = Progress()
  for number in [1, 3] {
    progress.record(number, Puzzle.numbered(ParcelNumber(number)).solution)
  }

  progress.record(1, Puzzle.numbered(1).solution, brings_help: true)
  progress.turn_to(3)
  (text, junk) = (json.encode(progress), each("-1", "121", "1.5", "null", `"express"`, "[[]]"))
  for at in 0..text.size {
    word = [`"first_class"`, "true", "false"].first_where(one => text[at..].starts_with(one))
    if word is none and not text[at].is_digit() { continue }
    after = text[at + (word?.size else 1)..]
    found = Progress.from_json("{text[..at]}{junk}{after}") else Progress()

    // An entry is lost whole only if it's the parcel's number that's spoiled.
    is_number = after.starts_with(`,{`)
    expect lost_values(progress, found) <= if is_number { 2 + 4 } else { 1 }
    expect found.is_helped(1) or not found.entries.has(1)
    expect [1, 3].any(number => found.entries.get(number) == progress.entries.get(number))
  }
}

// This counts the current parcel, each postmark and each trail.
fn lost_values(was: Progress, now: Progress) -> Int {
  var lost = if now.current == was.current { 0 } else { 1 }
  for number, entry in was.entries {
    if now.mark(number) != entry.mark { lost += 1 }
    if now.unaided(number) != entry.unaided { lost += 1 }
    for snail, trail in entry.trails {
      if now.entries.get(number)?.trails.get(snail) != trail { lost += 1 }
    }
  }

  lost
}

test "a postmark is unaided only if there has been no help since the parcel was started over" {
  solution = Puzzle.numbered(1).solution
  var progress = Progress(), rng = random.new(1)
  hasty = rerouted(solution, edit rng)
  progress.record(1, hasty)
  expect progress.unaided(1) == :delivered and not progress.is_helped(1)

  // Rubbing the trails out by hand isn't starting over.
  progress.record(1, hasty, brings_help: true)
  for board in [solution.cleared(), solution] { progress.record(1, board) }
  expect (progress.mark(1), progress.unaided(1)) == (:first_class, :delivered)
  expect progress.is_helped(1) and not progress.is_helped(2)
  progress.start_over(1)
  expect progress.restore(1, solution) == solution.cleared() and progress.mark(1) == :first_class
  for board in [solution, hasty] { progress.record(1, board) }
  expect progress.unaided(1) == :first_class and progress.unaided(2) == :waiting
}

test "in an earlier save, damaged or not, nothing is unaided and any steps count as helped" {
  earlier = """
    \{"current":{each(1, 121)},"entries":[
    [1,\{"mark":"begun","trails":[[],[3],[]]}],
    [2,\{"mark":"first_class","trails":[[],[],[],[]]}]]}
    """
  var progress = Progress.from_json(earlier) else panic("it can be read")
  expect progress.is_helped(1) and not progress.is_helped(2)
  expect progress.mark(2) == :first_class and progress.unaided(2) == :waiting
  progress.record(1, Puzzle.numbered(1).solution.cleared())
  expect progress.is_helped(1)
}
