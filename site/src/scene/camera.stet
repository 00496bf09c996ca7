// Turns places in space into places on the canvas, and back. There's no perspective, so each square
// shows as a parallelogram, which a 2D canvas can draw on exactly.
import vectors { vec2, vec3 }
import extra/space
import ../rules/grid { Square }
import ../rules/shape { Shape }
import ./pose { Point, Pose, Rotation, Vector, about, direction }

// This leaves room for half a square, and for a snail that stands on it.
const margin = 1.0

// `focus` is at the middle of the canvas, and at least `extent` squares fit across and down it.
pub data Camera { rotation: Rotation, focus: Vector, extent: Point }

// Shows the front, the top and the right.
pub fn Camera.facing(shape: Shape) -> Camera {
  rotation = about(direction(:right), 0.5).times(about(direction(:top), -0.6))
  Camera.around(shape.squares().map(Pose.of), rotation)
}

// Frames a wrapped parcel, but keeps back from its narrow end, or it would lurch about as it
// turned.
pub fn Camera.around(poses: [Pose], rotation: Rotation) -> Camera {
  (low, high) = bounds(poses.map(pose => pose.center))
  least = (high - low).length() * 0.85
  close_up = Camera.framing(poses, rotation)
  Camera { ..close_up, extent: close_up.extent.max(vec2(least, least)) }
}

// Comes as close as it can to squares that are seen at this rotation.
pub fn Camera.framing(poses: [Pose], rotation: Rotation) -> Camera {
  (low, high) = bounds(poses.map(pose => rotation.rotate(pose.center)))
  focus = rotation.inverse().rotate(low.mix(high, 0.5))
  Camera { rotation, focus, extent: (high - low).xy() + 2.0 * margin }
}

fn bounds(places: [Vector]) -> (Vector, Vector) {
  box = space.Bounds.from_points(places)
  (box.low, box.high)
}

pub fn Camera.toward_viewer(self) -> Vector { @rotation.inverse().rotate(direction(:front)) }

// A camera that's fitted to a canvas. `scale` is a square's side in pixels.
pub data Lens { camera: Camera, size: Point, scale: F64 }

pub fn Lens.new(camera: Camera, size: Point) -> Lens {
  fit = min(size.x / camera.extent.x, size.y / camera.extent.y)
  Lens { camera, size, scale: max(fit, 1.0) }
}

pub fn Lens.project(self, place: Vector) -> Point {
  seen = @camera.rotation.rotate(place - @camera.focus)
  @size / 2.0 + vec2(seen.x, -seen.y) * @scale
}

// This is greater for what's nearer to the viewer.
pub fn Lens.nearness(self, place: Vector) -> F64 { @camera.rotation.rotate(place).z }

// The square that shows at a point of the canvas.
pub fn Lens.pick(self, squares: [Square], point: Point) -> Square? {
  under = squares.filter(square => @covers(Pose.of(square), point))
  under.max_by(square => @nearness(Pose.of(square).center))
}

pub fn Lens.covers(self, pose: Pose, point: Point) -> Bool {
  (center, right, down) = @axes(pose)
  area = right.cross(down)
  offset = point - center
  area > 0.0 and max(offset.cross(down).abs(), right.cross(offset).abs()) <= area / 2.0
}

// Where a square's center shows, and what becomes of a step to its right and a step down it.
pub fn Lens.axes(self, pose: Pose) -> (Point, Point, Point) {
  center = @project(pose.center)
  (center, @project(pose.at(vec2(1.0, 0.0))) - center, @project(pose.at(vec2(0.0, 1.0))) - center)
}
