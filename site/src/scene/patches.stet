// What's on each square of paper before the snails set out. It's worked out once for a parcel.
import ../rules/grid { Side, Square }
import ../rules/parcel { Parcel, Tension }
import ../rules/shape { Fold, Shape }

// Where the string is slack, just one of the border's two squares has its arch.
pub data Border { fold: Fold, string: Tension?, has_arch: Bool, is_taped: Bool }

// The borders are in the order of the square's headings.
pub data Patch { square: Square, carton: Int, borders: List<Border>, stamp: Int? }

// These are in the order of the shape's squares.
pub fn patches_of(parcel: Parcel) -> List<Patch> {
  parcel.shape.squares().map(square => Patch {
    square,
    carton: carton_under(parcel.shape, square),
    borders: square.side.headings().map(heading => border(parcel, square, heading)),
    stamp: parcel.stamp_at(square),
  })
}

fn border(parcel: Parcel, square: Square, heading: Side) -> Border {
  shape = parcel.shape
  string = parcel.string.get(square.edge(heading))
  Border {
    fold: shape.fold_at(square, heading),
    string,
    has_arch: string == Tension.slack and heading is :right | :top | :front,
    is_taped: carton_under(shape, square) != carton_under(shape, shape.across(square, heading)),
  }
}

fn carton_under(shape: Shape, square: Square) -> Int {
  shape.cartons.find_where(carton => carton.holds(square.cube)) else panic("paper is on a carton")
}
