import ../making/puzzle { Puzzle }
import ../making/recipes { ParcelNumber, last_parcel }
import ../rules/board { Board }
import ../rules/grid { Edge }
import ../rules/parcel { Snail }

// Whether string stops a snail that has the paper to itself.
fn is_stopped(parcel: Parcel, from: Square, to: Square) -> Bool {
  alone = Parcel { ..parcel, address: [], snails: [Snail { start: from, stamp: to }] }
  board = Board.start(alone) else panic("the square is on the paper")
  board.refusal(0, to) is not none
}

test "on every parcel, string is shown taut just where it stops a snail, and elsewhere has one arch" {
  set_time_limit(2m)
  parcel = Puzzle.numbered(ParcelNumber(each(1..=last_parcel))).solution.parcel
  var arches = List<Edge>(), passable = Set<Edge>(), strung_count = 0
  for patch in patches_of(parcel) {
    for i, heading in patch.square.side.headings() {
      (border, edge) = (patch.borders[i], patch.square.edge(heading))
      if border.has_arch { arches.push(edge) }
      if border.string is not none { strung_count += 1 }
      if is_stopped(parcel, patch.square, parcel.shape.across(patch.square, heading)) {
        expect border.string == Tension.taut
      } else if parcel.string.has(edge) {
        expect border.string == Tension.slack and parcel.is_open(patch.square)
        _ = passable.add(edge)
      } else {
        expect border.string is none
      }
    }
  }

  expect strung_count == 2 * parcel.string.size
  expect Set.of(arches) == passable and arches.size == passable.size
}
