import ../making/puzzle { Puzzle }
import ../making/recipes { ParcelNumber }
import ../rules/parcel { Parcel }
import ../rules/samples { carton, taped }

test "a cube's wrapping is torn along seven of its twelve edges" {
  cube = Parcel { shape: taped([carton((0, 0, 0), (0, 0, 0))]) }
  net = Net.of(Board.start(cube) else panic("there are no snails to place"))
  expect net.tiles.size == 6 and net.tears.sum(borders => borders.size) == 14
}

test "a net has every square once, and none on top of another" {
  set_time_limit(2m)
  solution = Puzzle.numbered(ParcelNumber(each(1..=24))).solution
  tiles = Net.of(solution).tiles
  expect tiles.map(tile => tile.square).sorted()
    == List.filled_by(solution.parcel.shape.squares().size, i => i)
  expect Set.of(tiles.map(tile => (tile.x, tile.y))).size == tiles.size
}

test "the first parcels' trails each lie in one unbroken line" {
  solution = Puzzle.numbered(each(1, 2, 3)).solution
  squares = solution.parcel.shape.squares()
  tiles = Map.of(Net.of(solution).tiles, tile => (squares[tile.square], tile))
  for trail in solution.trails {
    laid = trail.filter_map(square => tiles.get(square))
    for i in 1..trail.size {
      expect (laid[i].x - laid[i - 1].x).abs() + (laid[i].y - laid[i - 1].y).abs() == 1
    }
  }
}
