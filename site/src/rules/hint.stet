// A hint gives one snail its whole trail from the solution.
import ./board { Board }
import ./leading

// The chosen snail is helped if it needs it, and otherwise another that isn't home yet. After those
// come the snails that got home by some other way, since their trails may leave squares bare.
pub fn snail_to_help(board: Board, solution: Board, chosen: Int) -> Int? {
  astray = board.snails().filter(snail => board.trails[snail] != solution.trails[snail])
  astray.min_by(snail => (board.is_home(snail), snail != chosen))
}

// Any trail that's in the way is taken back to just before it.
pub fn help(edit board: Board, solution: Board, snail: Int) {
  way = solution.trails[snail]
  board.shorten(snail, 1)
  for other in 0..board.trails.size {
    if other == snail { continue }
    board.shorten(other, board.trails[other].find_where(square => way.has(square)) else continue)
  }

  if leading.walk(edit board, snail, way[1..]) is not none {
    panic("the solution's way is blocked")
  }
}
