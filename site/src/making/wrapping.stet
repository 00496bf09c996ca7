// Ties the string round a parcel, and finds room for its address.
import random { Rng }
import ../rules/grid { Side, Square }
import ../rules/parcel { Parcel }
import ../rules/shape { Shape }

// A ring of squares round the parcel. A loop of string can run along their edges toward `heading`.
data Ring { squares: List<Square>, heading: Side }

const slack_spans_per_loop = 3

// Ties each loop a different way round the parcel. Returns false if it won't hold that many.
pub fn tie_string(edit parcel: Parcel, loop_count: Size, edit rng: Rng) -> Bool {
  axes = [Side.right, Side.top, Side.front]
  choices = axes.filter_map(heading => rng.choice(rings(parcel.shape, heading)))
  if choices.size < loop_count { return false }
  for ring in rng.sample(choices, loop_count) {
    slack = rng.sample(ring.squares, slack_spans_per_loop)
    for square in ring.squares {
      parcel.string[square.edge(ring.heading)] = if slack.has(square) { :slack } else { :taut }
    }
  }

  true
}

fn rings(shape: Shape, heading: Side) -> List<Ring> {
  var layers = Map<Int, List<Square>>()
  for square in shape.squares() {
    if not square.side.is_perpendicular_to(heading) { continue }
    layers.get_or_insert(square.cube.distance_toward(heading), []).push(square)
  }

  layers.map((_, squares) => Ring { squares, heading }).filter(ring => holds_string(shape, ring))
}

// String would slip off a brink, and would stand clear of the paper across a nook.
fn holds_string(shape: Shape, ring: Ring) -> Bool {
  ring.squares.all(square => {
    along = square.side.headings().filter(heading => heading.is_perpendicular_to(ring.heading))
    shape.fold_at(square, ring.heading) == :flat
      and along.all(heading => shape.fold_at(square, heading) != :nook)
  })
}

// Writes the address on the front, as far forward as it fits. Its squares are in reading order.
// Returns false if there's no room.
pub fn write_address(edit parcel: Parcel, width: Int, height: Int, edit rng: Rng) -> Bool {
  corners = parcel.shape.squares().filter(square => square.side == :front)
  var labels = corners.map(corner => label_from(corner, width, height))
  labels.retain(label => is_clear(parcel, label))
  rng.shuffle(edit labels)
  parcel.address = labels.max_by(label => label[0].cube.z) else return false
  true
}

fn label_from(corner: Square, width: Int, height: Int) -> List<Square> {
  List.filled_by(width * height, i => {
    var square = corner
    square.cube.x += i % width
    square.cube.y -= i / width
    square
  })
}

// No string may run over the writing, and the label mustn't block a way under the string.
fn is_clear(parcel: Parcel, label: [Square]) -> Bool {
  label.all(
    square => parcel.shape.has_square(square) and square.side.headings().all(heading => {
      match parcel.string.get(square.edge(heading)) {
        none => true
        some(:slack) => false
        some(:taut) => not label.has(parcel.shape.across(square, heading))
      }
    })
  )
}
