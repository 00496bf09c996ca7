// A hint gives one snail its whole trail from the solution, and a nudge the next few squares of it.
import ./board { Board }
import ./grid { Square }
import ./leading

// The chosen snail is helped if it needs it, and otherwise another that isn't home yet. After those
// come the snails that got home by some other way, since their trails may leave squares bare.
pub fn snail_to_help(board: Board, solution: Board, chosen: Int) -> Int? {
  claim (result is none) == every snail, trail in board.trails { trail == solution.trails[snail] }
  claim if result is some(snail) { board.trails[snail] != solution.trails[snail] }

  // With no snail left to help, the parcel is first class.
  claim if result is none
      and identical(board.parcel, solution.parcel)
      and solution.is_solved()
      and solution.is_covered() {
    board.is_solved() and board.is_covered()
  }

  astray = board.snails().filter(snail => board.trails[snail] != solution.trails[snail])
  astray.min_by(snail => (board.is_home(snail), snail != chosen))
}

pub fn help(edit board: Board, solution: Board, snail: Int) {
  claim identical(board.parcel, old board.parcel)
  claim if identical(board.parcel, solution.parcel) {
    board.trails[snail] == solution.trails[snail]
  }

  claim every other, trail in board.trails {
    other == snail or gave_way(old board.trails[other], trail, solution.trails[snail])
  }

  // A hint never costs the player a trail that was right so far, or undoes an earlier hint.
  claim if identical(board.parcel, solution.parcel) {
    every other, was in old board.trails {
      if other != snail and was.is_prefix_of(solution.trails[other]) { board.trails[other] == was }
    }
  }

  lay(edit board, solution, snail, solution.trails[snail].size)
}

// The snail goes back to where it left the solution's trail, and on for three squares of that.
pub fn nudge(edit board: Board, solution: Board, snail: Int) {
  spec right = solution.trails[snail]
  spec kept = shared_size(old board.trails[snail], right)
  spec size = min(kept + 3, right.size)
  claim identical(board.parcel, old board.parcel)
  claim if identical(board.parcel, solution.parcel) { board.trails[snail] == right[..size] }
  claim every other, trail in board.trails {
    other == snail or gave_way(old board.trails[other], trail, right[kept..size])
  }

  // This count can't fall forever. So nudges come to an end, when there's no snail left to help.
  claim if identical(board.parcel, solution.parcel)
      and solution.is_solved()
      and old board.trails[snail] != right {
    0 <= squares_to_go(board, solution) < squares_to_go(old board, solution)
  }

  way = solution.trails[snail]
  lay(edit board, solution, snail, min(shared_size(board.trails[snail], way) + 3, way.size))
  proof {
    if identical(board.parcel, solution.parcel)
        and solution.is_solved()
        and old board.trails[snail] != right {
      prove kept < right.size
      prove board.trails[snail] == right[..size]
      prove squares_left(board, solution, snail) < squares_left(old board, solution, snail)
      prove every other in 0..board.trails.size {
        0 <= squares_left(board, solution, other) <= squares_left(old board, solution, other)
      }
    }
  }
}

// How many squares the trail has before it first leaves the way.
fn shared_size(trail: [Square], way: [Square]) -> Int {
  claim 0 <= result <= min(trail.size, way.size) and trail[..result] == way[..result]
  claim result == min(trail.size, way.size) or trail[result] != way[result]
  claim never panics
  claim terminates

  var size = 0
  while size < min(trail.size, way.size) and trail[size] == way[size] { size += 1 }

  size
}

// Gives the snail this many squares of the solution's trail.
fn lay(edit board: Board, solution: Board, snail: Int, size: Int) {
  clear_the_way(edit board, solution, snail, size)
  if leading.walk(edit board, snail, solution.trails[snail][1..size]) is not none {
    panic("the solution is another parcel's")
  }
}

// The trail stops just before the first of its squares that's on the way, or is whole if none is.
pub spec fn gave_way(was: [Square], now: [Square], way: [Square]) -> Bool {
  now.is_prefix_of(was)
    and (every square in now { not way.has(square) })
    and (now.size == was.size or way.has(was[now.size]))
}

fn clear_the_way(edit board: Board, solution: Board, snail: Int, size: Int) {
  require 1 <= size <= solution.trails[snail].size
  claim identical(board.parcel, old board.parcel) and board.trails[snail].size == 1
  claim every other, trail in board.trails {
    other == snail or gave_way(old board.trails[other], trail, solution.trails[snail][..size])
  }

  // No muddle can block a hint.
  claim if identical(board.parcel, solution.parcel) {
    board.can_walk(snail, solution.trails[snail][1..size])
  }

  way = solution.trails[snail][..size]
  board.shorten(snail, 1)
  for other in 0..board.trails.size {
    if other == snail { continue }
    board.shorten(other, board.trails[other].find_where(square => way.has(square)) else continue)
  }
}

// How many of the solution's squares are still to be laid, after the start that each trail shares.
spec fn squares_to_go(board: Board, solution: Board) -> Int {
  range_list(0, solution.trails.size).sum(snail => squares_left(board, solution, snail))
}

spec fn squares_left(board: Board, solution: Board, snail: Int) -> Int {
  solution.trails[snail].size - shared_size(board.trails[snail], solution.trails[snail])
}
