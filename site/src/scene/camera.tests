import ../rules/samples { doorstep, square }

test "the pointer picks the nearest square that faces it" {
  lens = Lens(Camera.facing(doorstep()), vec2(600.0, 400.0))
  squares = doorstep().squares()
  for shown in squares.filter(one => one.side is :front | :top | :right) {
    expect lens.pick(squares, lens.project(Pose.of(shown).at(vec2(0.45, -0.45)))) == shown
  }

  expect lens.pick(squares, vec2(5.0, 5.0)) is none
}

test "a carton hides the squares that are behind it" {
  rotation = about(direction(:right), 0.5).times(about(direction(:top), pose.quarter_turn))
  from_left = Lens(Camera { ..Camera.facing(doorstep()), rotation }, vec2(600.0, 400.0))
  behind = from_left.project(Pose.of(square(1, 0, 0, :top)).center)
  expect from_left.pick(doorstep().squares(), behind) == square(0, 1, 0, :left)
}
