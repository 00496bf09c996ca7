import random
import ./first_parcel { short_delivery, short_delivery_but }
import ./making/puzzle { Puzzle }
import ./rules/samples { basil, front, letter, muddled, poppy, rerouted }

test "trails read back as they were saved, and starting over keeps the postmark" {
  solution = Puzzle.numbered(8).solution
  var progress = Progress {}
  progress.record(8, solution)
  expect json.decode<Progress>(json.encode(progress)).restore(8, solution.parcel) == solution
  progress.record(8, solution.cleared())
  expect progress.restore(8, solution.parcel) == solution.cleared()
  expect progress.mark(8) == :first_class and progress.mark(7) == :waiting
}

test "a saved trail that breaks a rule stops there, and one with no snail is ignored" {
  var progress = Progress {}
  progress.entries[1] = Entry { trails: [[0, 0, 1], [3], [0]] }
  expect progress.restore(1, letter().parcel).trails == [[front(0, 2), front(1, 2)], [front(0, 0)]]
}

test "a postmark can rise from delivered to first class, and is for that parcel alone" {
  solution = Puzzle.numbered(1).solution
  var progress = Progress(), begun = copy solution, rng = random.new(1)
  begun.shorten(2, 1)
  hasty = rerouted(solution, edit rng)
  plays = [
    (begun, Mark.begun),
    (solution.cleared(), Mark.waiting),
    (hasty, Mark.delivered),
    (begun, Mark.delivered),
    (solution, Mark.first_class),
    (hasty, Mark.first_class),
  ]
  for (board, mark) in plays {
    progress.record(1, board)
    expect progress.mark(1) == mark and progress.mark(2) == :waiting
  }
}

test "several parcels each keep their own latest trails, from one visit to the next" {
  solutions = [Puzzle.numbered(1), Puzzle.numbered(3), Puzzle.numbered(6)].map(one => one.solution)
  var rng = random.new(each(0..5)), saved = json.encode(Progress())
  var boards = solutions.map(solution => solution.cleared())
  for _ in 0..12 {
    played = rng.below(boards.size)
    boards[played] = muddled(solutions[played].cleared(), rng.below(80), edit rng)
    var progress = json.decode<Progress>(saved)
    progress.record(played, boards[played])
    saved = json.encode(progress)
    for number, board in boards {
      expect progress.restore(number, solutions[number].parcel) == board
    }
  }
}

test "whichever value of a save is spoiled, all the others are kept" {
  var progress = Progress()
  for number in [1, 3] {
    progress.record(number, Puzzle.numbered(ParcelNumber(number)).solution)
  }

  progress.record(1, Puzzle.numbered(1).solution, brings_help: true)
  progress.turn_to(3)
  (text, junk) = (json.encode(progress), each("-1", "121", "1.5", "null", `"express"`, "[[]]"))
  for at in 0..text.size {
    word = [`"first_class"`, "true", "false"].first_where(one => text[at..].starts_with(one))
    if word is none and not text[at].is_digit() { continue }
    after = text[at + (word?.size else 1)..]
    found = Progress.from_json("{text[..at]}{junk}{after}") else Progress()

    // An entry is lost whole only if it's the parcel's number that's spoiled.
    is_number = after.starts_with(`,{`)
    expect lost_values(progress, found) <= if is_number { 2 + 4 } else { 1 }
    expect lost_best_trails(progress, found) <= if is_number { 4 } else { 1 }
    expect found.is_helped(1) or not found.entries.has(1)
    expect [1, 3].any(number => found.entries.get(number) == progress.entries.get(number))
  }
}

// This counts the current parcel, each postmark and each trail.
fn lost_values(was: Progress, now: Progress) -> Int {
  var lost = if now.current == was.current { 0 } else { 1 }
  for number, entry in was.entries {
    if now.mark(number) != entry.mark { lost += 1 }
    if now.unaided(number) != entry.unaided { lost += 1 }
    for snail, trail in entry.trails {
      if now.entries.get(number)?.trails.get(snail) != trail { lost += 1 }
    }
  }

  lost
}

fn lost_best_trails(was: Progress, now: Progress) -> Int {
  var lost = 0
  for number, entry in was.entries {
    for snail, trail in (entry.best else continue).trails {
      if now.entries.get(number)?.best?.trails.get(snail) != trail { lost += 1 }
    }
  }

  lost
}

test "a postmark is unaided only if there has been no help since the parcel was started over" {
  solution = Puzzle.numbered(1).solution
  var progress = Progress(), rng = random.new(1)
  hasty = rerouted(solution, edit rng)
  progress.record(1, hasty)
  expect progress.unaided(1) == :delivered and not progress.is_helped(1)

  // Rubbing the trails out by hand isn't starting over.
  progress.record(1, hasty, brings_help: true)
  for board in [solution.cleared(), solution] { progress.record(1, board) }
  expect (progress.mark(1), progress.unaided(1)) == (:first_class, :delivered)
  expect progress.is_helped(1) and not progress.is_helped(2)
  progress.start_over(1, solution.parcel)
  expect progress.restore(1, solution.parcel) == solution.cleared()
    and progress.mark(1) == :first_class
  for board in [solution, hasty] { progress.record(1, board) }
  expect progress.unaided(1) == :first_class and progress.unaided(2) == :waiting
}

test "in an earlier save, damaged or not, nothing is unaided and any steps count as helped" {
  earlier = """
    \{"current":{each(1, 121)},"entries":[
    [1,\{"mark":"begun","trails":[[],[3],[]]}],
    [2,\{"mark":"first_class","trails":[[],[],[],[]]}]]}
    """
  var progress = Progress.from_json(earlier) else panic("it can be read")
  expect progress.is_helped(1) and not progress.is_helped(2)
  expect progress.mark(2) == :first_class and progress.unaided(2) == :waiting
  progress.record(1, Puzzle.numbered(1).solution.cleared())
  expect progress.is_helped(1)
}

// The first two leave 37 squares bare, the third 35 and the last none.
fn four_deliveries() -> List<Board> {
  [
    short_delivery(),
    short_delivery_but(poppy, "112 top, 121 front, 021 front, 031 front, 031 top, 030 top"),
    short_delivery_but(basil, "212 right, 212 front, 202 front, 102 front"),
    Puzzle.numbered(1).solution,
  ]
}

test "the best delivery is the latest of those that left fewest squares bare" {
  deliveries = four_deliveries()
  expect deliveries.map(one => one.bare_count()) == [37, 37, 35, 0]
  bare = deliveries[0].cleared()
  for seed in 0..40 {
    var progress = Progress(), made = List<Board>(), rng = random.new(seed)
    for _ in 0..12 {
      brings_help = rng.below(4) == 0
      match rng.below(3) {
        0 => progress.record(1, deliveries[rng.below(4)], brings_help: brings_help)
        1 => progress.record(1, muddled(bare, rng.below(40), edit rng), brings_help: brings_help)
        else => progress.start_over(1, bare.parcel)
      }

      progress = json.decode<Progress>(json.encode(progress))
      board = progress.restore(1, bare.parcel)
      if board.is_solved() { made.push(board) }
      fewest = made.map(one => one.bare_count()).min()
      expect progress.best_delivery(1, bare.parcel)?.board
        == made.last_where(one => one.bare_count() == fewest)
      expect progress.best_delivery(2, bare.parcel) is none
    }
  }
}

test "a best delivery is helped unless those very trails were delivered unaided" {
  [short, tied, ..] = four_deliveries() else panic("there are four")
  var progress = Progress()
  for (board, brings_help, is_helped) in [
    (short, true, true),
    (short, false, false),
    (short, true, false),
    (tied, true, true),
  ] {
    progress.record(1, board, brings_help: brings_help)
    progress.start_over(1, board.parcel)
    expect progress.best_delivery(1, board.parcel) == Position { board, is_helped }
  }
}

test "an earlier save's solved trails outlast the next move, with any help that they had" {
  (help, is_helped) = each(("", true), (`,"is_helped":true`, true), (`,"is_helped":false`, false))
  short = short_delivery()
  trails = "[[2,2,3,3,3,3],[0,1,1,0,1,1,2,3],[2,2]]"
  var progress = json.decode<Progress>("""
    \{"entries":[[1,\{"mark":"delivered","trails":{trails}{help}}]]}
    """)
  best = Position { board: short, is_helped }
  expect progress.best_delivery(1, short.parcel) == best
  if each(true, false) {
    progress.start_over(1, short.parcel)
  } else {
    progress.record(1, short.cleared(), brings_help: true)
  }

  expect progress.best_delivery(1, short.parcel) == best
}

test "a best delivery outlasts damage elsewhere, and is none if it no longer solves the parcel" {
  short = short_delivery()
  var progress = Progress()
  progress.record(1, short)
  progress.start_over(1, short.parcel)
  for (part, junk, is_helped) in [
    (`"delivered"`, `"express"`, some(false)),
    (`[2,2]],"is_helped":false`, `[2,2]],"is_helped":null`, some(true)),
    ("[2,2]]", "[2,4]]", none),
    ("[2,2]]", "[2]]", none),
  ] {
    found = Progress.from_json(json.encode(progress).replace(part, junk)) else panic("it's JSON")
    expect found.best_delivery(1, short.parcel)
      == is_helped.map(flag => Position { board: short, is_helped: flag })
  }
}
