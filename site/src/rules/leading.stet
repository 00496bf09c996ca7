// What the player can ask of a snail. It's all done by the board's own steps, so none of it can
// break a rule.
import ./board { Board, Refusal }
import ./grid { Square }
import ./shape { Shape }

// A quick pointer skips squares, so a snail will come this many steps to catch up.
const reach = 3

// Takes the snail to a nearby square by a most direct way, or back to it if it's on its trail. It
// never makes a detour, since finding those is the puzzle.
pub fn lead(edit board: Board, snail: Int, target: Square) -> Refusal? {
  ways = direct_ways(board.parcel.shape, board.head(snail), target)
  if ways.is_empty() { return :too_far }
  if back_up(edit board, snail, target) { return none }

  // A way over the snail's own stamp ends there, so it's tried last.
  stamp = board.parcel.snails[snail].stamp
  var refusals = List<Refusal>()
  for way in ways.sorted_by(one => one.has(stamp)) {
    last = way.find(stamp) else (way.size - 1)
    refusals.push(walk(edit board, snail, way[..last + 1]) else return none)
  }

  refusals[0]
}

// Returns false if the square isn't on the snail's trail.
pub fn back_up(edit board: Board, snail: Int, square: Square) -> Bool {
  index = board.trails[snail].find(square) else return false
  board.shorten(snail, index + 1)
  true
}

// Takes all of the steps, or none of them.
pub fn walk(edit board: Board, snail: Int, way: [Square]) -> Refusal? {
  size = board.trails[snail].size
  for square in way {
    if board.step(snail, square) is some(refusal) {
      board.shorten(snail, size)
      return refusal
    }
  }

  none
}

// The shortest ways over the paper, whatever is on it. Each leaves out `from`.
fn direct_ways(shape: Shape, from: Square, to: Square) -> List<List<Square>> {
  var ways: List<List<Square>> = [[]]
  for _ in 0..=reach {
    arrived = ways.filter(way => (way.last() else from) == to)
    if not arrived.is_empty() { return arrived }
    ways = ways.flat_map(way => shape.neighbors(way.last() else from).map(next => way + [next]))
  }

  []
}

// The squares that the snail could step to next.
pub fn open_steps(board: Board, snail: Int) -> List<Square> {
  board.parcel.shape.neighbors(board.head(snail)).filter(to => board.refusal(snail, to) is none)
}
