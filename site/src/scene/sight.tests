import random
import vectors { vec2 }
import ../making/puzzle { Puzzle }
import ../making/recipes { ParcelNumber, last_parcel }
import ../rules/samples { doorstep, square }
import ./camera { Lens }
import ./rig { Rig }

fn expect_reachable(edit rig: Rig, shape: Shape, wanted: Square, others: [Square]) {
  if turn_to_show(rig.goal, shape, wanted, others) is some(turn) { rig.turn(turn) }
  lens = Lens(rig.goal, vec2(600.0, 400.0))
  expect lens.pick(shape.squares(), lens.project(Pose.of(wanted).center)) == wanted
}

test "any square of any parcel can be turned to where the pointer reaches it" {
  set_time_limit(2m)
  number = ParcelNumber(each(1..=last_parcel))
  shape = Puzzle.numbered(number).solution.parcel.shape
  var rig = Rig(Camera.facing(shape)), rolled = copy rig, rng = random.new(number)
  for wanted in shape.squares() {
    expect_reachable(edit rig, shape, wanted, shape.neighbors(wanted))

    // A player's hand can leave the parcel at any angle.
    rolled.roll(vec2(rng.float(), rng.float()) * 6.0)
    expect_reachable(edit rolled, shape, wanted, rng.sample(shape.neighbors(wanted), rng.below(4)))
  }
}

test "a square is out of view if a carton's brink only just hides its middle" {
  step = square(1, 0, 0, :top)
  expect not is_in_view(doorstep(), step, vec3(-0.51, 1.0, 0.0).normalize_or_zero())
  expect is_in_view(doorstep(), step, vec3(-0.47, 1.0, 0.0).normalize_or_zero())
}

test "the parcel is turned to show what's over a brink, and is otherwise left alone" {
  (camera, brink) = (Camera.facing(doorstep()), square(2, 0, 0, :top))
  expect turn_to_show(camera, doorstep(), brink, [square(2, 0, 0, :right)]) is none
  var rig = Rig(camera)
  rig.turn(turn_to_show(camera, doorstep(), brink, [square(2, 0, 0, :back)]) else panic("no turn"))
  viewpoint = rig.goal.toward_viewer()
  expect viewpoint.x > 0.38 and viewpoint.y > 0.38 and viewpoint.z < -0.38
}

test "each arrow crawls the way that it points on the canvas" {
  camera = Camera.facing(doorstep())
  for side in [Side.front, Side.back] {
    expect Arrow.all.map(arrow => heading_of(arrow, camera, side)) == [:right, :bottom, :left, :top]
  }

  expect Arrow.all.map(arrow => heading_of(arrow, camera, :top)) == [:right, :front, :left, :back]
  expect Arrow.all.map(arrow => heading_of(arrow, camera, :right)) == [:back, :bottom, :front, :top]
}
