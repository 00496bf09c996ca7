import vectors { vec2 }
import ../making/puzzle { Puzzle }
import ../rules/samples { doorstep, square }
import ./camera { Lens }
import ./rig { Rig }

test "any square can be turned to where the pointer reaches it" {
  shape = Puzzle.numbered(each(5, 8, 11, 12)).solution.parcel.shape
  squares = shape.squares()
  var rig = Rig(Camera.facing(shape))
  for wanted in squares {
    if turn_to_show(rig.goal, shape, wanted, shape.neighbors(wanted)) is some(turn) {
      rig.turn(turn)
    }

    lens = Lens(rig.goal, vec2(600.0, 400.0))
    expect lens.pick(squares, lens.project(Pose.of(wanted).center)) == wanted
  }
}

test "the parcel is turned to show what's over a brink, and is otherwise left alone" {
  (camera, brink) = (Camera.facing(doorstep()), square(2, 0, 0, :top))
  expect turn_to_show(camera, doorstep(), brink, [square(2, 0, 0, :right)]) is none
  var rig = Rig(camera)
  rig.turn(turn_to_show(camera, doorstep(), brink, [square(2, 0, 0, :back)]) else panic("no turn"))
  viewpoint = rig.goal.toward_viewer()
  expect viewpoint.x > 0.38 and viewpoint.y > 0.38 and viewpoint.z < -0.38
}

test "each arrow crawls the way that it points on the canvas" {
  camera = Camera.facing(doorstep())
  for side in [Side.front, Side.back] {
    expect Arrow.all.map(arrow => heading_of(arrow, camera, side)) == [:right, :bottom, :left, :top]
  }

  expect Arrow.all.map(arrow => heading_of(arrow, camera, :top)) == [:right, :front, :left, :back]
  expect Arrow.all.map(arrow => heading_of(arrow, camera, :right)) == [:back, :bottom, :front, :top]
}
