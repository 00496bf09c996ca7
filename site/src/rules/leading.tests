import random
import ../making/puzzle { Puzzle }
import ./parcel { Parcel, Tension }
import ./samples { front, letter, muddled, square }

test "a snail catches up with the pointer by whichever direct way is open" {
  var board = letter()
  expect lead(edit board, 0, front(2, 1)) is none
  expect board.trails[0] == [front(0, 2), front(1, 2), front(1, 1), front(2, 1)]
}

test "a snail that would need a detour stays where it is" {
  var board = letter()
  expect lead(edit board, 0, front(2, 2)) == :taut_string
  expect lead(edit board, 0, front(3, 1)) == :too_far
  expect board == letter()
}

test "leading a snail back along its trail shortens it, even from its stamp" {
  var board = letter()
  for to in [front(2, 1), front(3, 2), front(3, 2)] { expect lead(edit board, 0, to) is none }
  expect board.is_home(0)
  expect lead(edit board, 0, front(1, 1)) is none
  expect board.trails[0] == [front(0, 2), front(1, 2), front(1, 1)]
}

test "a snail that's led past its stamp stops there" {
  var board = letter()
  expect lead(edit board, 1, front(1, 1)) is none
  expect board.trails[1] == [front(0, 0), front(1, 0)]
}

test "the open steps leave out the address" {
  expect open_steps(letter(), 0) == [front(1, 2), square(0, 2, 0, :left), square(0, 2, 0, :top)]
}

// How many steps apart the squares are on bare paper, or none if that's over three.
fn distance(shape: Shape, from: Square, to: Square) -> Int? {
  var reached: List<Square> = [from]
  for steps in 0..=3 {
    if reached.has(to) { return steps }
    reached = reached.flat_map(one => shape.neighbors(one))
  }

  none
}

fn can_step_to(board: Board, snail: Int, target: Square, steps: Int) -> Bool {
  if steps == 0 { return board.head(snail) == target }
  open_steps(board, snail).any(next => {
    var moved = copy board
    moved.step(snail, next) is none and can_step_to(moved, snail, target, steps - 1)
  })
}

test "a snail comes to a square just when it's near, and a direct way to it is open" {
  set_time_limit(2m)
  var rng = random.new(each(0..12))
  before = muddled(Puzzle.numbered(6).solution.cleared(), 40, edit rng)
  for snail in before.snails() {
    for target in before.parcel.shape.squares() {
      var board = copy before
      refusal = lead(edit board, snail, target)
      if distance(before.parcel.shape, before.head(snail), target) is some(steps) {
        expect (board.head(snail) == target)
          == if before.trails[snail].has(target) {
            is_unstrung(before.parcel, before.head(snail), target, steps)
          } else {
            can_step_to(before, snail, target, steps)
          }

        expect board.trails[snail].size <= before.trails[snail].size + steps
      } else {
        expect refusal == :too_far
      }
    }
  }
}

// Whether a way of just this many steps gets there without meeting taut string.
fn is_unstrung(parcel: Parcel, from: Square, to: Square, steps: Int) -> Bool {
  if steps == 0 { return from == to }
  from.side.headings().any(heading => {
    parcel.string.get(from.edge(heading)) != Tension.taut
      and is_unstrung(parcel, parcel.shape.across(from, heading), to, steps - 1)
  })
}

test "a snail is led back to a nearby square of its trail unless taut string is in the way" {
  set_time_limit(2m)
  solution = Puzzle.numbered(each(3, 4, 15, 21, 22, 91)).solution
  for snail, trail in solution.trails {
    for at, head in trail {
      for target in trail[..at] {
        steps = distance(solution.parcel.shape, head, target) else continue
        var board = copy solution
        board.shorten(snail, at + 1)
        is_clear = is_unstrung(board.parcel, head, target, steps)
        expect lead(edit board, snail, target) == if is_clear { none } else { some(:taut_string) }
        expect board.head(snail) == if is_clear { target } else { head }
      }
    }
  }
}
