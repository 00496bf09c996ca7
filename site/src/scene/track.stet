// The line that a trail takes over each of its squares.
import ../rules/grid { Square }
import ../rules/shape { Shape }
import ./pose { Point, compass }

// A bend runs from the middle of one border to the middle of another.
pub data Bend { entry: Point, exit: Point }

// The point that's the fraction `t` of the way along.
pub fn Bend.at(self, t: F64) -> Point { @entry * (1.0 - t).powi(2) + @exit * t.powi(2) }

pub fn Bend.direction_at(self, t: F64) -> Point {
  (@exit * t - @entry * (1.0 - t)).normalize_or_zero()
}

// A trail stops halfway over its first and last squares, so their bends are straight.
pub fn bends_of(shape: Shape, trail: [Square]) -> List<Bend> {
  List.filled_by(trail.size, i => {
    entry = if i > 0 { border_toward(shape, trail[i], trail[i - 1]) } else { none }
    exit = if i + 1 < trail.size { border_toward(shape, trail[i], trail[i + 1]) } else { none }
    way_out = exit else -(entry else (compass[2] / 2.0))
    Bend { entry: entry else -way_out, exit: way_out }
  })
}

fn border_toward(shape: Shape, from: Square, to: Square) -> Point? {
  compass[try shape.neighbors(from).find(to)] / 2.0
}
