// What the mouse or the fingers are doing on the canvas. A drag that starts on a snail or its trail
// leads that snail, and any other drag turns the parcel.
import vectors { vec2 }
import extra/gestures
import ./motion
import ./play
import ./rules/grid { Square }
import ./scene/camera { Lens }
import ./scene/pose { Point, Pose }

// A trail that's `touching` isn't changed until the pointer moves or lifts, since a second finger
// may be on its way. `offset` is from the pointer to the spot that it's steering.
// `calling` is for a snail that shows while its square doesn't, and so can't be led yet.
type Grip =
  | idle
  | turning
  | calling
  | touching(square: Square, offset: Point)
  | leading(offset: Point)

var grip = Grip.idle
var pointers = gestures.Pointers.new()

pub live is_snail_held = @grip is :touching(..) | :leading(_)

pub fn press(event: PointerEvent) {
  @pointers.press(event)
  let_go()
  @grip = :turning
  if @pointers.count() > 1 or event.button != 0 or not motion.is_wrapped { return }
  if snail_under(event) is some(snail) { return pick_up(snail, event) }
  square = square_under(event) else return
  play.choose(play.board.trail_at(square) else return)
  touch(square, vec2(0.0, 0.0))
}

// A snail's shell stands over the squares behind it, so a press on one counts as a press on the
// snail's own square.
fn pick_up(snail: Int, event: PointerEvent) {
  play.choose(snail)
  if is_in_sight(play.head, lens(event)) {
    touch(play.head, lens(event).project(Pose.of(play.head).center) - vec2(event.x, event.y))
  } else {
    @grip = :calling
  }
}

fn touch(square: Square, offset: Point) {
  @grip = :touching(square, offset)
  if square == play.head { peek() }
}

pub fn move(event: PointerEvent) {
  step = @pointers.move(event) else return
  match @grip {
    :idle => {}
    :turning | :calling => {
      motion.drag(vec2(step.dx, step.dy), lens(event))
      motion.zoom_by(step.scale)
    }
    :touching(square, offset) => {
      play.back_up_to(square)
      peek()
      follow(event, faded(offset, step))
    }
    :leading(offset) => follow(event, faded(offset, step))
  }
}

pub fn lift(event: PointerEvent) {
  if @pointers.lift(event) and event.button == 0 and motion.is_wrapped { tap(event) }
  if @pointers.count() == 0 { let_go() }
}

pub fn cancel(event: PointerEvent) {
  @pointers.cancel(event)
  if @pointers.count() == 0 { let_go() }
}

// Ends the drag, and keeps what it drew. A pointer that's still down then does nothing.
pub fn let_go() {
  if @grip is :idle { return }
  @grip = :idle
  peek.stop()
  if motion.is_wrapped { motion.straighten() }
  play.end_lead()
}

// A tap on a stamp calls its own snail, and a tap on bare paper calls the chosen one.
fn tap(event: PointerEvent) {
  head = play.head
  match @grip {
    :touching(square, _) => play.back_up_to(square)
    :turning => {
      square = square_under(event) else return
      if play.board.parcel.stamp_at(square) is some(owner) { play.choose(owner) }
      play.lead_to(square)
    }
    :calling => return motion.show_snail()
    :idle | :leading(_) => return
  }

  if play.head != head { motion.show_snail() }
}

// The offset is gone after about a square, and from then on the snail is right under the pointer.
fn faded(offset: Point, step: gestures.Motion) -> Point {
  offset.normalize_or_zero() * max(offset.length() - 0.6 * step.dx.hypot(step.dy), 0.0)
}

fn follow(event: PointerEvent, offset: Point) {
  @grip = :leading(offset)
  head = play.head
  if square_under(event, offset: offset) is some(square) and square != head { play.lead_to(square) }
  if play.head != head { peek() }
}

// The parcel turns only when the snail rests, so that it holds still under a drag that's going by.
action peek() {
  restart if running

  await sleep(280ms)
  motion.tilt_to_snail()
}

// A press that just misses a shell counts too, if that snail's square can be seen.
fn snail_under(event: PointerEvent) -> Int? {
  (view, pointer) = (lens(event), vec2(event.x, event.y))
  if motion.snail_at(pointer, view.size) is some(snail) { return snail }
  misses = play.board.snails().map(snail => {
    shell = Pose.of(play.board.head(snail)).at(vec2(0.0, 0.0), height: 0.3)
    (view.project(shell) - pointer).length() / view.scale
  })

  near = play.board.snails().filter(snail => misses[snail] < 0.36)
  near.filter(snail => is_in_sight(play.board.head(snail), view)).min_by(snail => misses[snail])
}

fn is_in_sight(square: Square, view: Lens) -> Bool {
  view.pick(motion.scene.squares(), view.project(Pose.of(square).center)) == square
}

fn square_under(event: PointerEvent, offset: Point = vec2(0.0, 0.0)) -> Square? {
  lens(event).pick(motion.scene.squares(), vec2(event.x, event.y) + offset)
}

fn lens(event: PointerEvent) -> Lens { Lens(motion.rig.camera, vec2(event.width, event.height)) }
