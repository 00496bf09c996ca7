import test_tabs
import ./player { Player, basil_stamp, brown, green, poppy_stamp, red, white }
import ./rules/samples { square }

with test_tabs

// This is on a stamp's color, and clear of its emblem.
const stamp_corner = vec2(-0.23, 0.23)

test "the stamps and the address are painted on their own squares" {
  player = Player()
  expect player.sees(poppy_stamp, red, spot: stamp_corner)
  expect player.sees(basil_stamp, green, spot: stamp_corner)
  for x, color in [white, white, brown] {
    expect player.sees(square(x, 1, 2, :front), color, spot: vec2(0.0, 0.34))
  }
}

// On the third parcel, the string goes round between x = 4 and x = 5.
test "string is passed where it's painted slack, and not where it's painted taut" {
  player = Player(number: 3)
  expect player.sees(square(5, 1, 1, :front), white, spot: vec2(-0.31, 0.0))
  expect player.sees(square(5, 0, 1, :front), brown, spot: vec2(-0.31, 0.0))
  player.drag([square(4, 1, 0, :top)])
  expect player.remark() == "Poppy can't get under taut string. Look for a slack loop."
  expect player.tally() == ["0 of 4", "62"]
  player.drag([square(4, 1, 1, :top)])
  expect player.tally() == ["0 of 4", "60"]
}

test "the chosen snail's stamp shows through the parcel from the far side" {
  player = Player(number: 3)
  beside_emblem = player.point_of(square(0, 0, 0, :back)) + vec2(0.0, -0.13) * player.lens.scale
  expect not player.sees_at(beside_emblem, brown)
  player.drag([square(3, 1, 2, :right)])
  expect player.remark().starts_with("Drag Viola")
  expect player.sees_at(beside_emblem, brown)
}
