import random
import ../first_parcel { short_delivery, short_delivery_but }
import ../making/puzzle { Puzzle }
import ../rules/samples { basil, muddled, poppy }

// The first two leave 37 squares bare, the third 35 and the last none.
fn four_deliveries() -> List<Board> {
  [
    short_delivery(),
    short_delivery_but(poppy, "112 top, 121 front, 021 front, 031 front, 031 top, 030 top"),
    short_delivery_but(basil, "212 right, 212 front, 202 front, 102 front"),
    Puzzle.numbered(1).solution,
  ]
}

test "the best delivery is the latest of those that left fewest squares bare" {
  deliveries = four_deliveries()
  expect deliveries.map(one => one.bare_count()) == [37, 37, 35, 0]
  bare = deliveries[0].cleared()
  for seed in 0..40 {
    var progress = Progress(), made = List<Board>(), rng = random.new(seed)
    for _ in 0..12 {
      brings_help = rng.below(4) == 0
      match rng.below(3) {
        0 => progress.record(1, deliveries[rng.below(4)], brings_help: brings_help)
        1 => progress.record(1, muddled(bare, rng.below(40), edit rng), brings_help: brings_help)
        else => progress.start_over(1, bare.parcel)
      }

      progress = json.decode<Progress>(json.encode(progress))
      board = progress.restore(1, bare.parcel)
      if board.is_solved() { made.push(board) }
      fewest = made.map(one => one.bare_count()).min()
      expect progress.best_delivery(1, bare.parcel)?.board
        == made.last_where(one => one.bare_count() == fewest)
      expect progress.best_delivery(2, bare.parcel) is none
    }
  }
}

test "a best delivery is helped unless those very trails were delivered unaided" {
  [short, tied, ..] = four_deliveries() else panic("there are four")
  var progress = Progress()
  for (board, brings_help, is_helped) in [
    (short, true, true),
    (short, false, false),
    (short, true, false),
    (tied, true, true),
  ] {
    progress.record(1, board, brings_help: brings_help)
    progress.start_over(1, board.parcel)
    expect progress.best_delivery(1, board.parcel) == Position { board, is_helped }
  }
}

test "solved trails from before Put back outlast the next move, with any help that they had" {
  (help, is_helped) = each(("", true), (`,"is_helped":true`, true), (`,"is_helped":false`, false))
  short = short_delivery()
  trails = "[[2,2,3,3,3,3],[0,1,1,0,1,1,2,3],[2,2]]"
  var progress = json.decode<Progress>("""
    \{"entries":[[1,\{"mark":"delivered","trails":{trails}{help}}]]}
    """)
  best = Position { board: short, is_helped }
  expect progress.best_delivery(1, short.parcel) == best
  if each(true, false) {
    progress.start_over(1, short.parcel)
  } else {
    progress.record(1, short.cleared(), brings_help: true)
  }

  expect progress.best_delivery(1, short.parcel) == best
}
