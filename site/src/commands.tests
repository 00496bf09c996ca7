// The keys, and the buttons that turn the parcel.
import math { pi }
import test_tabs { css, wait }
import vectors { vec2 }
import ./first_parcel { basil_still_to_go, basil_way, bertie_stamp }
import ./player { Player, blue, stamp_corner }
import ./rules/samples { square }
import ./scene/pose { about, direction }

with test_tabs

test "the keys choose a snail, and lead it round a corner and back" {
  player = Player()
  player.tab.press_in("Basil, with the leaf: waiting", "enter")
  expect player.remark().starts_with("Drag Basil to the stamp with the leaf.")
  for key in ["left", "left"] { player.tab.press(key) }
  expect player.roster() == ["waiting", "waiting", "home"]
  player.tab.press("right")
  expect player.roster() == ["waiting", "waiting", "1 step"]
  player.tab.press("n")
  expect player.remark().starts_with("Drag Poppy to the stamp with the heart.")
}

// On the third parcel, Poppy starts beside taut string, and one square from a slack loop.
test "an arrow doesn't take a snail across taut string to its own trail" {
  player = Player(number: 3)
  for key in ["down", "left", "up"] { player.tab.press(key) }
  expect player.roster()[0] == "3 steps"

  // The parcel has turned to show its back, which puts the string below her.
  player.tab.press("down")
  expect player.roster()[0] == "3 steps"
  expect player.remark() == "Poppy can't get under taut string. Look for a slack loop."
}

test "while the parcel is unwrapped, the keys neither make a move nor choose a snail" {
  player = Player.with_save(basil_still_to_go)
  player.drag(basil_way)
  for key in ["g", "h", "b", "n", "ctrl+z"] {
    player.tab.press(key)
    player.expect_delivered(37)
    expect not player.is_helped()
  }

  player.tab.click("Wrap it up")
  expect player.chosen() == "Basil"
}

test "a key that ends the solving drag finds the parcel unwrapped, and does no more" {
  player = Player.with_save(basil_still_to_go)
  player.hold(basil_way)
  player.tab.press(each("h", "ctrl+z"))
  player.expect_delivered(37)
}

test "Turn over shows the stamp that's underneath" {
  var player = Player()
  player.tab.click("Turn over")
  wait(1500ms)
  player.lens.camera.rotation = about(direction(:right), pi).times(player.lens.camera.rotation)
  expect player.sees(bertie_stamp, blue, spot: stamp_corner)
}

test "the keys zoom in and out" {
  player = Player()
  beside = player.point_of(square(2, 1, 0, :right)) + vec2(player.lens.scale / 2.0, 0.0)
  for (key, is_covered) in [("+", true), ("-", false), ("=", true)] {
    player.tab.press(key)
    wait(1s)
    expect (player.tab.color_at(css("canvas"), beside.x, beside.y).a == 255) == is_covered
  }
}

// Which of a grid of points on the canvas have paper on them.
fn outline(player: Player) -> List<Bool> {
  wait(400ms)
  List.filled_by(40, i => {
    point = player.lens.size * vec2(F64(i % 8) + 0.5, F64(i / 8) + 0.5) / vec2(8.0, 5.0)
    player.tab.color_at(css("canvas"), point.x, point.y).a == 255
  })
}

test "wrapped or not, the keys can zoom and move the view, as the pointer can" {
  set_time_limit(2m)
  (player, is_unwrapped) = (Player(), each(false, true))
  player.tab.set_reduced_motion(true)
  if is_unwrapped {
    for _ in 0..3 { player.tab.press("h") }
  }

  (far, tally) = (outline(player), player.tally())
  for _ in 0..5 { player.tab.scroll_by(css("canvas"), 0.0, -5000.0) }
  near = outline(player)
  expect near != far
  for (key, wanted) in [("-", far), ("+", near)] {
    for _ in 0..5 { player.tab.press(key) }
    expect outline(player) == wanted
  }

  pairs = if is_unwrapped { [("left", "right"), ("up", "down")] } else { [("a", "d"), ("s", "s")] }
  for (there, back_again) in pairs {
    player.tab.press(there)
    expect outline(player) != near
    player.tab.press(back_again)
    expect outline(player) == near
  }

  expect player.tally() == tally
}
