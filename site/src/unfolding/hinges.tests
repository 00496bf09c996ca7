import ../making/puzzle { Puzzle }
import ../making/recipes { ParcelNumber, last_parcel }

fn is_same(a: Pose, b: Pose) -> Bool {
  compass.all(point => (a.at(point) - b.at(point)).length() < 0.00001)
}

// Some wrappings, such as parcel 15's, come off in two pieces.
test "unfolding starts exactly on the parcel, and ends exactly on the net" {
  set_time_limit(2m)
  solution = Puzzle.numbered(ParcelNumber(each(1..=last_parcel))).solution
  (net, wrapped) = (Net.of(solution), solution.parcel.shape.squares().map(Pose.of))
  (start, end) = (unfold(net, wrapped, 0.0), unfold(net, wrapped, 1.0))
  first = net.tiles[0]
  for tile in net.tiles {
    expect is_same(start[tile.square], wrapped[tile.square])
    expect is_same(end[tile.square], lay_beside(wrapped[first.square], first, tile))
  }
}
