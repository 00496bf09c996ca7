import ../making/puzzle { Puzzle }

fn is_same(a: Pose, b: Pose) -> Bool {
  compass.all(point => (a.at(point) - b.at(point)).length() < 0.00001)
}

// Parcel 15's wrapping comes off in two pieces.
test "unfolding starts exactly on the parcel, and ends exactly on the net" {
  solution = Puzzle.numbered(each(1, 12, 15)).solution
  (net, wrapped) = (Net.of(solution), solution.parcel.shape.squares().map(Pose.of))
  (start, end) = (unfold(net, wrapped, 0.0), unfold(net, wrapped, 1.0))
  first = net.tiles[0]
  for tile in net.tiles {
    expect is_same(start[tile.square], wrapped[tile.square])
    expect is_same(end[tile.square], lay_beside(wrapped[first.square], first, tile))
  }
}
