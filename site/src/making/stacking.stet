// Tapes cartons together at random.
import random { Rng }
import ../rules/carton { Carton }
import ../rules/grid { Cube, Square }
import ../rules/shape { Shape }

// A carton's three lengths, in any order.
pub type Lengths = [Int; 3]

// Two cartons are taped together over at least this many squares each way.
const least_overlap = 2
const tries_per_carton = 200
const upright_axis = 1

// No parcel is longer than this.
const line_of_sight = 16

// A carton that fits nowhere is left out.
pub fn stack(sizes: [Lengths], edit rng: Rng) -> Shape {
  var shape = Shape.of([carton_at([0, 0, 0], sizes[0])]) else panic("one carton is a shape")
  for lengths in sizes[1..] {
    for _ in 0..tries_per_carton {
      base = shape.cartons[rng.below(shape.cartons.size)]
      carton = carton_against(base, lengths, edit rng)
      larger = Shape.of(copy shape.cartons + [carton]) else continue
      if larger.squares().all(square => faces_the_open(larger, square)) {
        shape = larger
        break
      }
    }
  }

  shape
}

fn carton_at(low: [Int; 3], lengths: Lengths) -> Carton {
  [x, y, z] = low
  Carton {
    low: Cube { x, y, z },
    high: Cube { x: x + lengths[0] - 1, y: y + lengths[1] - 1, z: z + lengths[2] - 1 },
  }
}

// A carton goes beside its base or on top, and never underneath.
fn carton_against(base: Carton, size: Lengths, edit rng: Rng) -> Carton {
  var lengths = size, low = [0, 0, 0]
  rng.shuffle(edit lengths)
  spans = [(base.low.x, base.high.x), (base.low.y, base.high.y), (base.low.z, base.high.z)]
  touching_axis = rng.below(3)
  for axis, (first, last) in spans {
    (before, after) = (first - lengths[axis], last + 1)
    low[axis] = if axis != touching_axis {
      rng.between(before + least_overlap, after - least_overlap)
    } else if axis != upright_axis and rng.chance(0.5) {
      before
    } else {
      after
    }
  }

  carton_at(low, lengths)
}

// A square that faces another carton would be hard to see.
fn faces_the_open(shape: Shape, square: Square) -> Bool {
  var cube = square.cube
  for _ in 0..line_of_sight {
    cube = cube.next(square.side)
    if shape.is_solid(cube) { return false }
  }

  true
}
