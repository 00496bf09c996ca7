import test_tabs
import ./player { Player, basil_stamp, brown, green, poppy_stamp, red, white }
import ./rules/samples { square }

with test_tabs

// This is on a stamp's color, and clear of its emblem.
const stamp_corner = vec2(-0.23, 0.23)

test "the stamps and the address are painted on their own squares" {
  player = Player()
  expect player.sees(poppy_stamp, red, spot: stamp_corner)
  expect player.sees(basil_stamp, green, spot: stamp_corner)
  for x, color in [white, white, brown] {
    expect player.sees(square(x, 1, 2, :front), color, spot: vec2(0.0, 0.34))
  }
}
