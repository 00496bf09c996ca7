// Where a square of paper is in space, on the parcel or as it's unfolded.
import math { pi }
import vectors { vec3 }
import extra/space
import ../rules/grid { Cube, Side, Square }

pub type Point = vectors.Vec2<F64>
pub type Vector = vectors.Vec3<F64>
pub type Rotation = space.Quat<F64>

pub const quarter_turn = pi / 2.0

// The axis has to have a length of 1.
pub fn about(axis: Vector, angle: F64) -> Rotation { space.Quat.from_rotation_vector(axis * angle) }

pub fn direction(side: Side) -> Vector { vec3(F64(side.x), F64(side.y), F64(side.z)) }
pub fn middle(cube: Cube) -> Vector { vec3(F64(cube.x), F64(cube.y), F64(cube.z)) }

// A square that isn't rotated faces the front.
pub data Pose { center: Vector, rotation: Rotation }

pub fn Pose.of(square: Square) -> Pose {
  Pose { center: middle(square.cube) + direction(square.side) / 2.0, rotation: facing(square.side) }
}

table facing(side: Side) -> Rotation {
  :front  => about(direction(:top), 0.0)
  :right  => about(direction(:top), quarter_turn)
  :back   => about(direction(:top), pi)
  :left   => about(direction(:top), -quarter_turn)
  :top    => about(direction(:right), -quarter_turn)
  :bottom => about(direction(:right), quarter_turn)
}

pub fn Pose.normal(self) -> Vector { @rotation.rotate(direction(:front)) }

// A point on the square, or above it. As on a canvas, x is to the right and y is down, and each
// runs from -0.5 to 0.5.
pub fn Pose.at(self, point: Point, height: F64 = 0.0) -> Vector {
  @center + @rotation.rotate(vec3(point.x, -point.y, height))
}

// A square's four headings, as directions on the square itself.
pub const compass: [Point; 4] = [
  Point { x: 1.0, y: 0.0 },
  Point { x: 0.0, y: 1.0 },
  Point { x: -1.0, y: 0.0 },
  Point { x: 0.0, y: -1.0 },
]

test "each square is drawn with its edges where the rules have them" (side: Side) {
  square = Square { cube: Cube { x: 1, y: -2, z: 3 }, side }
  for i, heading in side.headings() {
    edge = square.edge(heading)
    drawn = Pose.of(square).at(compass[i] / 2.0) * 2.0
    expect (drawn - vec3(F64(edge.x), F64(edge.y), F64(edge.z))).length() < 0.000001
  }
}
