// Finds the snails that can't reach their stamps, and a trail that's to blame.
import ./board { Board }
import ./grid { Square }

// Whether the snail is home, or some run of allowed steps takes it there.
pub spec fn can_get_home(board: Board, snail: Int) -> Bool {
  can_reach(board, snail, board.parcel.snails[snail].stamp)
}

// Unlike a List, this has no limit on its length.
spec data Way { squares: [Square] }

spec fn can_reach(board: Board, snail: Int, square: Square) -> Bool {
  any way: Way { leads_to(board, snail, way, square) }
}

// It's false if a square's coordinates are too large to tell.
spec fn leads_to(board: Board, snail: Int, way: Way, square: Square) -> Bool {
  (every step in way.squares { board.parcel.shape.has_square(step) returns _ })
    and board.can_walk(snail, way.squares)
    and (way.squares.last() else board.head(snail)) == square
}

pub fn is_cut_off(board: Board, snail: Int) -> Bool {
  claim result == not can_get_home(board, snail)

  (head, stamp) = (board.head(snail), board.parcel.snails[snail].stamp)
  var reached = Set.of([head])
  var waiting: List<Square> = [head]
  prove leads_to(board, snail, Way { squares: [] }, head)
  while waiting.pop() is some(from) {
    invariant reached.has(head)
    invariant every square in waiting { can_reach(board, snail, square) }
    invariant every square in reached {
      waiting.has(square) or (square != stamp and is_explored(board, snail, square, reached))
    }

    if from == stamp { return false }
    spec was_reached = reached
    spec was_waiting = waiting
    neighbors = board.parcel.shape.neighbors(from)
    for i, to in neighbors {
      invariant every square in waiting { can_reach(board, snail, square) }
      invariant every square in was_reached { reached.has(square) }
      invariant every square in was_waiting { waiting.has(square) }
      invariant every square in reached { was_reached.has(square) or waiting.has(square) }
      invariant every square in neighbors[..i] {
        reached.has(square) or not is_step(board, snail, from, square)
      }

      if not reached.has(to) and can_step(board, snail, from, to) {
        proof one_step_farther(board, snail, from, to)
        reached.add(to)
        waiting.push(to)
      }
    }

    prove every to: Square {
      if board.parcel.can_cross(from, to) { neighbors.has(to) }
    }

    prove is_explored(board, snail, from, reached)
  }

  prove every way: Way { not leads_to(board, snail, way, stamp) } by {
    no_way_out(board, snail, reached, way.squares)
  }

  true
}

// Whether the rules would allow this step, once the snail had come to `from`.
fn can_step(board: Board, snail: Int, from: Square, to: Square) -> Bool {
  require from != board.parcel.snails[snail].stamp
  claim result == is_step(board, snail, from, to)

  board.trail_at(to) is none
    and board.parcel.is_open(to)
    and board.snails().all(other => other == snail or board.parcel.snails[other].stamp != to)
    and board.parcel.is_passable(from, [to])
}

pub fn cut_off_snails(board: Board) -> List<Int> {
  claim every snail in 0..board.trails.size { result.has(snail) == not can_get_home(board, snail) }

  board.snails().filter(snail => is_cut_off(board, snail))
}

// The snail whose trail would open a way for `stuck`, if it alone were rubbed out.
pub fn trail_in_the_way(board: Board, stuck: Int, chosen: Int) -> Int? {
  require 0 <= stuck < board.trails.size and 0 <= chosen < board.trails.size
  claim if result is some(snail) { is_to_blame(board, stuck, snail) }

  // If any trail is to blame, the one that's named is that or a preferred one.
  claim every snail in 0..board.trails.size {
    if is_to_blame(board, stuck, snail) {
      result is some(named)
        and (named == chosen
          or snail != chosen and (named == stuck or snail != stuck and named <= snail))
    }
  }

  suspects = [chosen, stuck] + board.snails()
  prove every snail in 0..board.trails.size { suspects[snail + 2] == snail }
  suspects.first_where(snail => not is_cut_off(rubbed_out(copy board, snail), stuck))
}

spec fn is_to_blame(board: Board, stuck: Int, snail: Int) -> Bool {
  can_get_home(rubbed_out(board, snail), stuck)
}

fn rubbed_out(take board: Board, snail: Int) -> Board {
  claim result.is_same_apart_from(snail, old board) and result.trails[snail].size == 1

  board.shorten(snail, 1)
  board
}

// The rest is for the proof of `is_cut_off`.

spec fn is_step(board: Board, snail: Int, from: Square, to: Square) -> Bool {
  board.is_bare(to)
    and board.parcel.can_cross(from, to)
    and board.parcel.stamps_allow(snail, from, to)
}

spec fn is_explored(board: Board, snail: Int, from: Square, reached: Set<Square>) -> Bool {
  every to: Square {
    if is_step(board, snail, from, to) { reached.has(to) }
  }
}

// A way to `from` either passes over `to` already, or can go on to it.
proof fn one_step_farther(board: Board, snail: Int, from: Square, to: Square) {
  require 0 <= snail < board.trails.size
  require can_reach(board, snail, from) and is_step(board, snail, from, to)
  claim can_reach(board, snail, to)

  prove every way: Way {
    if leads_to(board, snail, way, from) { can_reach(board, snail, to) }
  } by {
    if leads_to(board, snail, way, from) {
      if way.squares.find(to) is some(at) {
        passes_over(board, snail, way.squares, at)
      } else {
        goes_on(board, snail, way.squares, from, to)
      }
    }
  }
}

proof fn passes_over(board: Board, snail: Int, way: [Square], at: Int) {
  require 0 <= snail < board.trails.size
  require board.can_walk(snail, way) and 0 <= at < way.size
  claim can_reach(board, snail, way[at])

  if at < way.size - 1 { passes_over(board, snail, way[..way.size - 1], at) }
}

proof fn goes_on(board: Board, snail: Int, way: [Square], from: Square, to: Square) {
  require 0 <= snail < board.trails.size
  require leads_to(board, snail, Way { squares: way }, from)
    and is_step(board, snail, from, to)
    and not way.has(to)
  claim can_reach(board, snail, to)

  prove board.can_walk(snail, way + [to])
}

// If no step leaves these squares, then no way does.
proof fn no_way_out(board: Board, snail: Int, squares: Set<Square>, way: [Square]) {
  require squares.has(board.head(snail))
  require every from in squares { is_explored(board, snail, from, squares) }
  claim if board.can_walk(snail, way) { squares.has(way.last() else board.head(snail)) }

  if way.size > 0 { no_way_out(board, snail, squares, way[..way.size - 1]) }
}
