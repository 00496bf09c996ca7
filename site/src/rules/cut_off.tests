import random
import ../making/puzzle { Puzzle }
import ../making/recipes { ParcelNumber }
import ./leading
import ./samples { basil, bertie, muddled, poppy, viola, walked }

fn bare(number: ParcelNumber) -> Board { Puzzle.numbered(number).solution.cleared() }

test "a snail is cut off by the step that closes its last way, and not before" {
  var board = walked(bare(1), poppy, "212 front, 202 front, 202 bottom, 102 bottom, 002 bottom")
  expect cut_off_snails(board).is_empty()
  board = walked(board, poppy, "002 left")
  expect cut_off_snails(board) == [basil] and trail_in_the_way(board, basil, poppy) == poppy
  board = walked(board, poppy, "012 left, 012 top, 021 front, 031 front, 031 top, 030 top")
  expect board.is_home(poppy) and cut_off_snails(board) == [basil]
}

test "no trail is named if rubbing out one wouldn't be enough" {
  var board = walked(bare(1), basil, "202 front, 102 front")
  board = walked(board, bertie, "131 top, 031 top, 031 left, 030 left")
  expect cut_off_snails(board).is_empty()
  board = walked(board, bertie, "030 back")
  expect cut_off_snails(board) == [poppy] and trail_in_the_way(board, poppy, bertie) == bertie
  board = walked(board, poppy, "212 right")
  expect trail_in_the_way(board, poppy, poppy) == bertie
  board = walked(board, poppy, "212 front")
  expect cut_off_snails(board) == [poppy] and trail_in_the_way(board, poppy, poppy) is none
}

test "taut string does part of the walling, and the chosen snail's trail is named first" {
  board = walked(walked(bare(3), poppy, "510 back"), bertie, "501 right, 501 bottom")
  expect cut_off_snails(board) == [poppy, basil]
  expect [poppy, bertie, viola].map(chosen => trail_in_the_way(board, poppy, chosen))
    == [some(poppy), some(bertie), some(poppy)]
  expect trail_in_the_way(board, basil, basil) == bertie
}

// Has the snail feel its way home by the board's own steps, backing out of each dead end.
fn gropes_home(take board: Board, snail: Int) -> Bool {
  size = board.trails[snail].size
  var tried = Set<Square>()
  while not board.is_home(snail) {
    if leading.open_steps(board, snail).first_where(to => not tried.has(to)) is some(to) {
      tried.add(to)
      expect board.step(snail, to) is none
    } else if board.trails[snail].size > size {
      board.shorten(snail, board.trails[snail].size - 1)
    } else {
      return false
    }
  }

  true
}

test "a snail is cut off just when it can't grope its way home, and the right trail is named" {
  set_time_limit(2m)
  number = each(1, 3, 6, 12)
  start = bare(number)
  var rng = random.new(number), stuck_count = 0
  for _ in 0..25 {
    board = muddled(start, rng.below(120), edit rng)
    stuck_snails = board.snails().filter(snail => not gropes_home(board, snail))
    expect cut_off_snails(board) == stuck_snails
    for stuck in stuck_snails {
      culprits = board.snails().filter(snail => {
        var rubbed = copy board
        rubbed.shorten(snail, 1)
        gropes_home(rubbed, stuck)
      })

      for chosen in board.snails() {
        expect trail_in_the_way(board, stuck, chosen)
          == ([chosen, stuck] + board.snails()).first_where(snail => culprits.has(snail))
      }
    }

    stuck_count += stuck_snails.size
  }

  expect 10 < stuck_count < 25 * start.trails.size - 10
}
