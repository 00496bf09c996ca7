// What the player can ask of a snail. It's all done by the board's own steps, so none of it can
// break a rule.
import ./board { Board, Refusal }
import ./grid { Square }
import ./parcel
import ./shape { Shape }

// A quick pointer skips squares, so a snail will come this many steps to catch up.
const reach = 3

// Takes the snail to a nearby square by a most direct way, or back to it if it's on its trail. It
// never makes a detour, since finding those is the puzzle, and taut string stops it either way.
pub fn lead(edit board: Board, snail: Int, target: Square) -> Refusal? {
  spec was = old board.trails[snail]
  claim if result is not none { identical(board, old board) }
  claim board.is_same_apart_from(snail, old board)

  // A trail is cut only as far as the target, and grows by one to three steps.
  claim if result is none and was.has(target) {
    board.trails[snail].is_prefix_of(was) and board.head(snail) == target
  }

  claim if result is none and not was.has(target) {
    was.is_prefix_of(board.trails[snail])
      and 1 <= board.trails[snail].size - was.size <= 3
      and (board.head(snail) == target or board.is_home(snail))
  }

  // A single step that the rules allow is always taken.
  claim if (old board).can_walk(snail, [target]) {
    result is none and board.trails[snail] == was + [target]
  }

  // Taut string stops a snail whatever is beyond it, but never keeps it from going back a step.
  claim if board.parcel.shape.are_adjoining((old board).head(snail), target) {
    board.parcel.can_cross((old board).head(snail), target) or result is not none
  }

  claim if was.size > 1 and target == was[was.size - 2] { result is none }

  ways = direct_ways(board.parcel.shape, board.head(snail), target)
  if ways.is_empty() { return :too_far }
  if board.trails[snail].has(target) and is_behind_taut_string(board, snail, target) {
    return :taut_string
  }

  if back_up(edit board, snail, target) { return none }

  // A way over the snail's own stamp ends there, so it's tried last.
  stamp = board.parcel.snails[snail].stamp
  var refusals = List<Refusal>()
  for tried, way in ways.sorted_by(one => one.has(stamp)) {
    invariant identical(board, old board)

    // An allowed single step is the only way, so it's taken at the first try.
    invariant tried == 0 or not (old board).can_walk(snail, [target])

    last = way.find(stamp) else (way.size - 1)
    refusals.push(walk(edit board, snail, way[..last + 1]) else return none)
  }

  refusals[0]
}

// Whether every direct way to the target meets taut string.
fn is_behind_taut_string(board: Board, snail: Int, target: Square) -> Bool {
  spec trail = board.trails[snail]
  spec is_previous = trail.size > 1 and target == trail[trail.size - 2]
  claim if board.parcel.shape.are_adjoining(board.head(snail), target) {
    result or board.parcel.can_cross(board.head(snail), target)
  }

  claim if is_previous { not result }

  head = board.head(snail)
  proof {
    if is_previous { parcel.crossing_goes_both_ways(board.parcel, target, head) }
  }

  for tried, way in direct_ways(board.parcel.shape, head, target) {
    invariant tried == 0 or not is_previous

    if board.parcel.is_passable(head, way) { return false }
  }

  true
}

// Returns false if the square isn't on the snail's trail.
pub fn back_up(edit board: Board, snail: Int, square: Square) -> Bool {
  spec was = old board.trails[snail]
  claim result == was.has(square)
  claim if result {
    board.trails[snail].is_prefix_of(was) and board.head(snail) == square
  }

  claim if not result { identical(board, old board) }
  claim board.is_same_apart_from(snail, old board)

  index = board.trails[snail].find(square) else return false
  board.shorten(snail, index + 1)
  true
}

// Takes all of the steps, or none of them.
pub fn walk(edit board: Board, snail: Int, way: [Square]) -> Refusal? {
  claim (result is none) == (old board).can_walk(snail, way)
  claim if result is none { board.trails[snail] == old board.trails[snail] + way }
  claim if result is not none { identical(board, old board) }
  claim board.is_same_apart_from(snail, old board)

  size = board.trails[snail].size
  for i, square in way {
    invariant board.is_same_apart_from(snail, old board)
    invariant board.trails[snail] == old board.trails[snail] + way[..i]

    // The steps so far were allowed, so the way is refused only if one of the rest is.
    invariant (old board).can_walk(snail, way[..i])

    if board.step(snail, square) is some(refusal) {
      board.shorten(snail, size)
      return refusal
    }
  }

  none
}

// The shortest ways over the paper, whatever is on it. Each leaves out `from`.
fn direct_ways(shape: Shape, from: Square, to: Square) -> List<List<Square>> {
  claim every way in result { way.size <= reach and (way.last() else from) == to }
  claim if from != to and shape.are_adjoining(from, to) {
    not result.is_empty() and every way in result { way == [to] }
  }

  var ways: List<List<Square>> = [[]]
  for steps in 0..=reach {
    invariant every way in ways { way.size == steps }
    invariant if shape.are_adjoining(from, to) {
      (steps == 0 and ways.size == 1) or (steps == 1 and any way in ways { way[0] == to })
    }

    arrived = ways.filter(way => (way.last() else from) == to)
    if not arrived.is_empty() { return arrived }
    ways = ways.flat_map(way => shape.neighbors(way.last() else from).map(next => way + [next]))

    // The first step reaches every square that adjoins.
    prove if steps == 0 and shape.are_adjoining(from, to) { shape.neighbors(from).has(to) }
  }

  []
}

// The squares that the snail could step to next.
pub fn open_steps(board: Board, snail: Int) -> List<Square> {
  board.parcel.shape.neighbors(board.head(snail)).filter(to => board.refusal(snail, to) is none)
}
