// Scraps of wrapping paper that lie flat, and can be joined into larger ones.
import ../rules/shape { Fold }

// Squares are numbered here in the order of the shape's squares, and borders in the order of a
// square's headings. A joint is `from`'s border `border`, and `to`'s border `back`.
pub data Joint { from: Int, border: Int, to: Int, back: Int, fold: Fold, is_precious: Bool }

// Where a square lies on the table, with y pointing down, and how many quarter turns clockwise it's
// given. It hangs by `hinge` from an earlier tile, unless it's the first of its piece.
pub data Tile { square: Int, x: Int = 0, y: Int = 0, turns: Int = 0, hinge: Joint? = none }

const steps = [(1, 0), (0, 1), (-1, 0), (0, -1)]

// Where the square on the other side of a joint has to lie, if the joint is to hold.
pub fn Tile.beyond(self, joint: Joint) -> Tile {
  way = (joint.border + @turns) % 4
  (dx, dy) = steps[way]
  Tile {
    square: joint.to,
    x: @x + dx,
    y: @y + dy,
    turns: (way + 2 - joint.back).floor_mod(4),
    hinge: joint,
  }
}

// The least and the greatest of one of the tiles' coordinates.
pub fn span(tiles: [Tile], coordinate: fn(Tile) -> Int) -> (Int, Int) {
  values = tiles.map(coordinate).sorted()
  (values[0], values[values.size - 1])
}

// For each square, these have its mended joints, and a square that stands for its whole scrap.
pub type Scraps { hinges: List<List<Joint>>, owners: List<Int> }

pub fn Scraps.new(square_count: Size) -> Scraps {
  Scraps {
    hinges: List.filled(square_count, List<Joint>()),
    owners: List.filled_by(square_count, square => square),
  }
}

// Joins two scraps at this joint, unless they'd overlap.
pub fn Scraps.mend(edit self, joint: Joint) {
  if @owners[joint.from] == @owners[joint.to] { return }
  first = Tile { square: joint.from }
  (near, far) = (@lay_out(first), @lay_out(first.beyond(joint)))
  if far.any(tile => near.any(other => other.x == tile.x and other.y == tile.y)) { return }

  @hinges[joint.from].push(joint)
  @hinges[joint.to].push(Joint {
    ..joint,
    from: joint.to,
    border: joint.back,
    to: joint.from,
    back: joint.border,
  })

  for tile in far { @owners[tile.square] = @owners[joint.from] }
}

// Lays out a whole scrap from one of its tiles, with the nearest squares first.
fn Scraps.lay_out(self, first: Tile) -> List<Tile> {
  var tiles: List<Tile> = [first], next = 0
  while tiles.get(next) is some(tile) {
    onward = @hinges[tile.square].filter(joint => joint.to != tile.hinge?.from)
    tiles.append(onward.map(joint => tile.beyond(joint)))
    next += 1
  }

  tiles
}

// Lays out all the scraps in a row.
pub fn Scraps.side_by_side(self) -> List<Tile> {
  var tiles = List<Tile>(), free_x = 0
  for owner in Set.of(@owners) {
    scrap = @lay_out(Tile { square: middle_square(@lay_out(Tile { square: owner })) })
    (left, right) = span(scrap, tile => tile.x)
    tiles.append(scrap.map(tile => Tile { ..tile, x: tile.x - left + free_x }))
    free_x += right - left + 2
  }

  tiles
}

// A scrap opens from its middle, so that no part of it has far to swing.
fn middle_square(scrap: [Tile]) -> Int {
  (x, y) = (scrap.sum(tile => tile.x) / scrap.size, scrap.sum(tile => tile.y) / scrap.size)
  scrap.sorted_by(tile => (tile.x - x).abs() + (tile.y - y).abs())[0].square
}
