// Tears the wrapping so that it lies flat, with no square on top of another.
//
// It starts with every square loose, and mends one joint after another, skipping any that would
// make squares overlap. The joints that trails cross are mended first, so the tears run between the
// trails and not across them.
import random { Rng }
import ../rules/board { Board }
import ../rules/grid { Square }
import ./scraps { Joint, Scraps, Tile, span }

// `tears` has each square's borders that have come apart from their neighbors.
pub data Net { tiles: List<Tile>, tears: List<List<Int>> }

const nets_to_compare = 12

pub fn Net.of(board: Board) -> Net {
  joints = joints_of(board)
  var rng = random.new(1), nets = List<Net>()
  for _ in 0..nets_to_compare { nets.push(tear(joints, edit rng)) }

  nets.min_by(net => net.faults(joints)) else panic("there are nets to compare")
}

// The best net tears the fewest trails, then has the fewest pieces, and then is the most compact.
fn Net.faults(self, joints: [Joint]) -> (Int, Int, Int) {
  (width, height) = (span(@tiles, tile => tile.x), span(@tiles, tile => tile.y))
  (
    joints.count(joint => joint.is_precious and @tears[joint.from].has(joint.border)),
    @tiles.count(tile => tile.hinge is none),
    width.1 - width.0 + height.1 - height.0,
  )
}

// Each joint is listed from both of its sides.
fn joints_of(board: Board) -> List<Joint> {
  shape = board.parcel.shape
  squares = shape.squares()
  var joints = List<Joint>()
  for from, square in squares {
    for border, heading in square.side.headings() {
      beyond = shape.across(square, heading)
      joints.push(Joint {
        from,
        border,
        to: squares.find(beyond) else panic("the paper has no edge"),
        back: shape.neighbors(beyond).find(square) else panic("there's always a way back"),
        fold: shape.fold_at(square, heading),
        is_precious: belong_together(board, square, beyond),
      })
    }
  }

  joints
}

fn belong_together(board: Board, one: Square, other: Square) -> Bool {
  if board.parcel.address.has(one) { return board.parcel.address.has(other) }
  board.trails.any(
    trail => trail.find(one) is some(i) and trail.find(other) is some(j) and (i - j).abs() == 1
  )
}

fn tear(joints: [Joint], edit rng: Rng) -> Net {
  var order = joints.filter(joint => joint.from < joint.to)
  rng.shuffle(edit order)
  order.sort_by(joint => (not joint.is_precious, joint.fold != :flat))
  var scraps = Scraps(joints.size / 4)
  for joint in order { scraps.mend(joint) }

  tiles = scraps.side_by_side()
  Net { tiles, tears: tears_of(tiles, joints) }
}

fn tears_of(tiles: [Tile], joints: [Joint]) -> List<List<Int>> {
  by_square = tiles.sorted_by(tile => tile.square)
  var tears = List.filled(tiles.size, List<Int>())
  for joint in joints {
    (wanted, found) = (by_square[joint.from].beyond(joint), by_square[joint.to])
    if (wanted.x, wanted.y, wanted.turns) != (found.x, found.y, found.turns) {
      tears[joint.from].push(joint.border)
    }
  }

  tears
}
