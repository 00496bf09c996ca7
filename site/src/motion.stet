// What moves on the canvas. It follows the game a moment behind, and never changes it.
import ./play
import ./rules/leading
import ./scene/camera { Camera, Lens }
import ./scene/pose { Point, Pose, Vector }
import ./scene/rig { Rig }
import ./scene/scene { Scene }
import ./scene/sight

pub live scene = Scene.of(play.board)
pub live poses = @scene.patches.map(patch => Pose.of(patch.square))

pub var rig = Rig(Camera.facing(play.board.parcel.shape))

// How many squares along its trail each snail is shown.
pub var distances: List<F64> = trail_lengths()

fn trail_lengths() -> List<F64> { play.board.trails.map(trail => F64(trail.size - 1)) }

// While a snail is held, the parcel turns about it.
pub fn advance(seconds: F64, is_snail_held: Bool) {
  pivot: Vector? = if is_snail_held { Pose.of(play.head).center } else { none }
  @rig.advance(seconds, pivot: pivot)
  for snail, length in trail_lengths() {
    speed = 4.0 + 9.0 * max(length - @distances[snail], 0.0)
    @distances[snail] = min(@distances[snail] + speed * seconds, length)
  }
}

// A drag across the canvas's shorter side rolls the parcel a little over halfway round.
pub fn drag(pixels: Point, size: Point) { @rig.roll(pixels * 4.0 / min(size.x, size.y)) }

pub fn zoom_by(factor: F64) { @rig.zoom_by(factor) }
pub fn straighten() { @rig.straighten() }
pub fn spin(quarters: F64) { @rig.spin(quarters) }
pub fn flip() { @rig.flip() }

// Turns to the chosen snail, and to the squares where it could go next.
pub fn tilt_to_snail() {
  (shape, head) = (play.board.parcel.shape, play.head)
  steps = leading.open_steps(play.board, play.chosen)
  if sight.turn_to_show(@rig.goal, shape, head, steps) is some(turn) { @rig.turn(turn) }
}

pub fn show_snail() {
  tilt_to_snail()
  straighten()
}
