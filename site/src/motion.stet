// What moves on the canvas. It follows the game a moment behind, and never changes it.
import ./painting/guide { Guide }
import ./painting/pen { Pen }
import ./painting/picture { Picture }
import ./play
import ./rules/leading
import ./scene/camera { Camera, Lens }
import ./scene/pose { Point, Pose, about, compass, direction }
import ./scene/rig { Rig }
import ./scene/scene { Scene }
import ./scene/sight { Arrow }
import ./unfolding/unwrapping { Unwrapping }
import ./village

pub var rig = Rig(Camera.facing(play.board.parcel.shape))
var unwrapping: Unwrapping? = none

// How many squares along its trail each snail is shown.
var distances: List<F64> = trail_lengths()

pub live scene = Scene.of(play.board)
pub live is_wrapped = @unwrapping is none and not play.is_unwrapped
live wrapped_poses = @scene.squares().map(Pose.of)
live poses = @unwrapping?.poses() else @wrapped_poses
live tears = @unwrapping?.tears() else []
live guide: Guide? = if @is_wrapped { Guide.of(play.board, play.chosen) } else { none }

fn trail_lengths() -> List<F64> { play.board.trails.map(trail => F64(trail.size - 1)) }

// A new parcel comes spinning in from a distance.
pub fn bring_in_parcel() {
  home = Camera.facing(play.board.parcel.shape)
  spun = home.rotation.times(about(direction(:top), 2.0))
  @rig = Rig(Camera { ..home, rotation: spun, extent: home.extent * 3.0 })
  @rig.aim(home)
  @unwrapping = none
  @distances = trail_lengths()
}

pub fn paint(pen: Pen, size: Point, seconds: F64) {
  with_picture(size, seconds, picture => picture.paint(pen))
}

pub fn snail_at(point: Point, size: Point) -> Int? {
  with_picture(size, 0.0, picture => picture.snail_at(point))
}

// A picture borrows from the vars here, so it can't be returned.
fn with_picture<R: Owned>(size: Point, seconds: F64, use: fn(Picture) -> R) -> R {
  use(Picture {
    scene: @scene,
    addressee: village.addressee(play.number),
    lens: Lens(@rig.camera, size),
    poses: @poses,
    tears: @tears,
    distances: @distances,
    is_flat: @unwrapping?.is_flat() else false,
    guide: @guide,
    seconds,
  })
}

// While a snail is held, the parcel turns about it.
pub fn advance(seconds: F64, size: Point, is_snail_held: Bool) {
  move_paper(seconds, size)
  head = Pose.of(play.head).center
  if @is_wrapped { @rig.reframe(whole_parcel(), head) }
  @rig.advance(seconds, pivot: if is_snail_held { head } else { none })
  for snail, length in trail_lengths() {
    speed = 4.0 + 9.0 * max(length - @distances[snail], 0.0)
    @distances[snail] = min(@distances[snail] + speed * seconds, length)
  }
}

fn move_paper(seconds: F64, size: Point) {
  if @is_wrapped { return }

  // Paper that was torn for other trails has to close before it can be torn again.
  is_opening = play.is_unwrapped and @unwrapping?.suits(play.board) != false
  if is_opening and @unwrapping?.is_flat() == true { return }
  var paper = @unwrapping.take() else Unwrapping(play.board, whole_parcel(), size)
  paper.advance(seconds, is_opening)
  @rig.aim(paper.camera())
  if paper.is_closed() and not is_opening { @rig.aim(whole_parcel()) } else { @unwrapping = paper }
}

fn whole_parcel() -> Camera { Camera.around(@wrapped_poses, @rig.goal.rotation) }

// A drag across the canvas's shorter side rolls the parcel a little over halfway round. Once it's
// unwrapped, a drag slides the paper instead.
pub fn drag(pixels: Point, lens: Lens) {
  if @is_wrapped {
    @rig.roll(pixels * 4.0 / min(lens.size.x, lens.size.y))
  } else {
    @rig.slide(pixels / lens.scale)
  }
}

// Looks two squares farther that way, once the sheet lies flat.
pub fn look(arrow: Arrow) {
  if @unwrapping?.is_flat() == true { @rig.slide(compass[Int(arrow)] * -2.0) }
}

pub fn zoom_by(factor: F64) { @rig.zoom_by(factor) }
pub fn straighten() { @rig.straighten() }
pub fn spin(quarters: F64) { @rig.spin(quarters) }
pub fn flip() { @rig.flip() }

// Turns to the chosen snail, and to the squares where it could go next.
pub fn tilt_to_snail() {
  (shape, head) = (play.board.parcel.shape, play.head)
  steps = leading.open_steps(play.board, play.chosen)
  if sight.turn_to_show(@rig.goal, shape, head, steps) is some(turn) { @rig.turn(turn) }
}

pub fn show_snail() {
  tilt_to_snail()
  straighten()
}
