import ../making/puzzle { Puzzle }
import ../making/recipes { ParcelNumber, last_parcel }
import ../rules/grid { Square }
import ../rules/parcel { Parcel }
import ../rules/samples { carton, muddled, rerouted, taped }

test "a cube's wrapping is torn along seven of its twelve edges" {
  cube = Parcel { shape: taped([carton((0, 0, 0), (0, 0, 0))]) }
  net = Net.of(Board.start(cube) else panic("there are no snails to place"))
  expect net.tiles.size == 6 and net.tears.sum(borders => borders.size) == 14
}

test "a net has every square once, and none on top of another" {
  set_time_limit(2m)
  number = ParcelNumber(each(1..=last_parcel))
  solution = Puzzle.numbered(number).solution
  var rng = random.new(number)
  for board in [
    solution,
    rerouted(solution, edit rng),
    muddled(solution.cleared(), 400, edit rng),
  ] {
    tiles = Net.of(board).tiles
    expect tiles.map(tile => tile.square).sorted()
      == List.filled_by(board.parcel.shape.squares().size, i => i)
    expect Set.of(tiles.map(tile => (tile.x, tile.y))).size == tiles.size
  }
}

test "the generated trails are torn on no more than 55 of the parcels" {
  set_time_limit(2m)
  solutions = List.filled_by(last_parcel, i => Puzzle.numbered(ParcelNumber(i + 1)).solution)
  expect solutions.count(has_a_broken_trail) <= 55
}

fn has_a_broken_trail(board: Board) -> Bool {
  squares = board.parcel.shape.squares()
  tiles = Map.of(Net.of(board).tiles, tile => (squares[tile.square], tile))
  board.trails.any(trail => {
    laid = trail.filter_map(square => tiles.get(square))
    gaps = List.filled_by(
      trail.size - 1,
      i => (laid[i + 1].x - laid[i].x).abs() + (laid[i + 1].y - laid[i].y).abs(),
    )
    gaps.any(gap => gap != 1)
  })
}

test "the first parcels' trails each lie in one unbroken line" {
  expect not has_a_broken_trail(Puzzle.numbered(each(1, 2, 3)).solution)
}

// Follows the trail's turns over a flat table, to see whether it comes to a place twice.
fn would_overlap_itself(board: Board, trail: [Square]) -> Bool {
  shape = board.parcel.shape
  var places: List<(Int, Int)> = [(0, 0), (1, 0)], dx = 1, dy = 0
  for i in 1..trail.size - 1 {
    around = shape.neighbors(trail[i])
    (some(entry), some(exit)) =
      (around.find(trail[i - 1]), around.find(trail[i + 1])) else panic("trails don't jump")
    for _ in 0..(exit - entry + 2).floor_mod(4) { (dx, dy) = (-dy, dx) }
    places.push((places[i].0 + dx, places[i].1 + dy))
  }

  Set.of(places).size < places.size
}

test "a trail is torn just when it would overlap itself if it lay flat" {
  set_time_limit(2m)
  number = ParcelNumber(each(1..=last_parcel))
  board = Puzzle.numbered(number).solution
  (shape, tears) = (board.parcel.shape, Net.of(board).tears)
  for trail in board.trails {
    var is_torn = false
    for i in 1..trail.size {
      square = shape.squares().find(trail[i]) else panic("trails stay on the paper")
      if tears[square].any(border => shape.neighbors(trail[i])[border] == trail[i - 1]) {
        is_torn = true
      }
    }

    expect is_torn == would_overlap_itself(board, trail)
  }
}
