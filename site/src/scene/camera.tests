import random
import ../making/puzzle { Puzzle }
import ../making/recipes { ParcelNumber, last_parcel }
import ../rules/samples { doorstep, square }
import ./rig { Rig }

test "the pointer picks the nearest square that faces it" {
  lens = Lens(Camera.facing(doorstep()), vec2(600.0, 400.0))
  squares = doorstep().squares()
  for shown in squares.filter(one => one.side is :front | :top | :right) {
    expect lens.pick(squares, lens.project(Pose.of(shown).at(vec2(0.45, -0.45)))) == shown
  }

  expect lens.pick(squares, vec2(5.0, 5.0)) is none
}

test "a carton hides the squares that are behind it" {
  rotation = about(direction(:right), 0.5).times(about(direction(:top), pose.quarter_turn))
  from_left = Lens(Camera { ..Camera.facing(doorstep()), rotation }, vec2(600.0, 400.0))
  behind = from_left.project(Pose.of(square(1, 0, 0, :top)).center)
  expect from_left.pick(doorstep().squares(), behind) == square(0, 1, 0, :left)
}

test "every square of every parcel stays on the canvas, however it's turned" {
  set_time_limit(2m)
  number = ParcelNumber(each(1..=last_parcel))
  shape = Puzzle.numbered(number).solution.parcel.shape
  poses = shape.squares().map(Pose.of)
  corners =
    pose.compass.flat_map(way => poses.map(one => one.at((way + way.perpendicular()) / 2.0)))
  var rig = Rig(Camera.facing(shape)), rng = random.new(number)
  for _ in 0..10 {
    rig.roll(vec2(rng.float(), rng.float()) * 6.0)
    for size in [vec2(340.0, 500.0), vec2(640.0, 230.0)] {
      lens = Lens(Camera.around(poses, rig.goal.rotation), size)
      expect corners
        .map(corner => lens.project(corner))
        .all(at => 0.0 < at.x < size.x and 0.0 < at.y < size.y)
    }
  }
}
