// Finds the smallest turn that brings some squares into view.
import vectors { vec3 }
import extra/space
import extra/space/shapes
import ../rules/carton { Carton }
import ../rules/grid { Side, Square }
import ../rules/shape { Shape }
import ./camera { Camera }
import ./pose { Pose, Rotation, Vector, direction, middle }

// A square that's seen more nearly edge-on than this cosine is too thin to aim at.
const least_facing = 0.38

// These show three sides at once, which keeps the parcel looking solid.
const viewpoints: List<Vector> = corner_views()

fn corner_views() -> List<Vector> {
  weights = [-1.8, -1.4, -1.0, 1.0, 1.4, 1.8]
  weights.flat_map(x => weights.flat_map(y => weights.map(z => vec3(x, y, z).normalize_or_zero())))
}

// `viewpoint` is the direction from the parcel to the viewer.
pub fn is_in_view(shape: Shape, square: Square, viewpoint: Vector) -> Bool {
  if direction(square.side).dot(viewpoint) < least_facing { return false }
  eye_line = shapes.Ray.new(Pose.of(square).center + viewpoint * 0.2, viewpoint)
    else panic("a viewpoint is a direction")
  shape.cartons.all(carton => eye_line.intersect_bounds(outline(carton)) is none)
}

// This is a little too large, so that a line of sight that grazes a carton counts as blocked.
fn outline(carton: Carton) -> space.Bounds<F64> {
  space.Bounds { low: middle(carton.low), high: middle(carton.high) }.expand(0.51)
}

// Shows `square`, and as many of the others as can be seen with it. Returns none if no turn would
// show more.
pub fn turn_to_show(camera: Camera, shape: Shape, square: Square, others: [Square]) -> Rotation? {
  now = camera.toward_viewer()
  best = try viewpoints.max_by(view => (shown_count(shape, square, others, view), view.dot(now)))
  if shown_count(shape, square, others, best) <= shown_count(shape, square, others, now) {
    return none
  }

  space.Quat.rotation_between(camera.rotation.rotate(best), direction(:front))
}

fn shown_count(shape: Shape, square: Square, others: [Square], viewpoint: Vector) -> Int {
  if not is_in_view(shape, square, viewpoint) { return 0 }
  1 + others.count(other => is_in_view(shape, other, viewpoint))
}

// These go clockwise, as a square's headings do.
pub type Arrow = right | down | left | up

// The arrows are matched with the headings all at once, so that no two of them go the same way.
pub fn heading_of(arrow: Arrow, camera: Camera, side: Side) -> Side {
  is_from_behind = direction(side).dot(camera.toward_viewer()) < 0.0
  headings: List<Side> = if is_from_behind { side.headings().reversed() } else { side.headings() }
  seen =
    headings.map(heading => camera.rotation.rotate(direction(heading)).xy().normalize_or_zero())
  rightward = [0, 1, 2, 3].max_by(i => seen[i].x - seen[(i + 1) % 4].y) else panic("there are four")
  headings[(rightward + Int(arrow)) % 4]
}
