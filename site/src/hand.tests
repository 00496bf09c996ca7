import random
import test_tabs { css, wait }
import ./first_parcel {
  basil_stamp, basil_start, basil_still_to_go, bertie_start, bertie_way, poppy_start, poppy_way,
}
import ./player { Player, blue, brown, green, red, stamp_corner }
import ./rules/board { Board }
import ./rules/samples { muddled, square }
import ./scene/pose { compass }
import ./village { character }

with test_tabs

test "a drag leads a snail up a wall and over a brink to its stamp" {
  player = Player()
  player.drag(poppy_way)
  expect player.remark() == "Poppy has reached the stamp. Delicious!"
  expect player.tab.name_of(css("canvas")) == "The parcel, with 1 of 3 snails on their stamps"
  expect player.sees(poppy_way[1], red) and player.sees(poppy_way[4], red)
  expect player.sees(square(1, 3, 1, :front), brown)
}

test "a snail can be picked up by its shell" {
  player = Player()
  shell = player.lens.project(Pose.of(poppy_start).at(vec2(0.0, 0.0), height: 0.55))
  player.tab.point_at(css("canvas"), shell.x, shell.y)
  player.tab.pointer_down()
  player.point_at(poppy_way[2])
  player.tab.pointer_up()
  wait(500ms)
  expect player.sees(poppy_start, red) and player.sees(square(2, 1, 1, :top), brown)
}

test "dragging back rubs a trail out, and so does a tap on it" {
  player = Player()
  player.drag(poppy_way[..5] + [poppy_way[3], poppy_way[2]])
  expect player.sees(poppy_way[4], brown) and player.sees(poppy_start, red)
  player.drag([poppy_start])
  expect player.sees(poppy_way[2], brown)
}

test "a snail stops at the address and at a trail, and says why" {
  player = Player()
  player.drag(poppy_way[..3] + [square(0, 1, 2, :front)])
  expect player.remark() == "Poppy mustn't eat the address!"
  player.drag([basil_start, square(2, 1, 2, :right), poppy_start])
  expect player.remark() == "Basil won't cross a trail."
  expect player.sees(basil_start, green) and player.sees(poppy_start, red)
}

test "taps lead the chosen snail a few squares at a time" {
  player = Player()
  player.drag([poppy_way[4]])
  expect player.remark() == "Poppy can't get that far at once."
  player.drag([square(2, 1, 1, :top)])
  player.drag([square(1, 2, 1, :right)])
  expect player.sees(square(2, 1, 1, :top), red, spot: vec2(0.0, 0.45))
}

// This is on the small carton's top corner, which any turn moves.
fn has_turned(player: Player) -> Bool { not player.sees(poppy_way[6], red, spot: stamp_corner) }

test "a drag from bare paper turns the parcel" {
  player = Player()
  expect not has_turned(player)
  player.drag([square(2, 1, 0, :right), poppy_start, poppy_way[2]])
  expect has_turned(player)
}

test "the parcel turns by itself when a snail is held at a brink" {
  player = Player()
  player.hold([bertie_start])
  wait(200ms)
  expect not has_turned(player)
  wait(1s)
  expect has_turned(player)
}

test "a touch that's interrupted keeps its trail, and the next one starts afresh" {
  player = Player()
  (from, to) = (player.point_of(poppy_start), player.point_of(poppy_way[2]))
  player.tab.finger_down(css("canvas"), from.x, from.y)
  player.tab.finger_move(css("canvas"), to.x, to.y)
  player.tab.cancel_touch()
  player.drag([bertie_start, square(1, 3, 0, :right), square(1, 2, 0, :right)])
  expect player.sees(poppy_start, red) and player.sees(bertie_start, blue)
}

test "two fingers that land on a trail don't cut it" {
  player = Player()
  player.drag(poppy_way)
  for finger in [1, 2] {
    spot = player.point_of(poppy_way[finger * 2])
    player.tab.finger_down(css("canvas"), spot.x, spot.y, finger: finger)
  }

  for finger in [1, 2] { player.tab.finger_up(finger: finger) }
  expect player.tab.name_of(css("canvas")) == "The parcel, with 1 of 3 snails on their stamps"
}

test "the parcel holds still until the snail is led to a brink" {
  player = Player()
  player.hold([poppy_start, square(2, 1, 1, :top)])
  wait(1s)
  expect not has_turned(player)
  player.point_at(square(2, 1, 0, :top))
  wait(1s)
  expect has_turned(player)
}

test "spreading two fingers brings the parcel closer" {
  player = Player()
  (tab, middle) = (player.tab, player.lens.size / 2.0)
  beside = player.point_of(square(2, 1, 0, :right)) + vec2(player.lens.scale / 2.0, 0.0)
  expect tab.color_at(css("canvas"), beside.x, beside.y).a < 255
  spreads = [(1, -1.0), (2, 1.0)]
  for (finger, way) in spreads {
    tab.finger_down(css("canvas"), middle.x + 60.0 * way, 10.0, finger: finger)
  }

  for (finger, way) in spreads {
    tab.finger_move(css("canvas"), middle.x + 120.0 * way, 10.0, finger: finger)
  }

  wait(1s)
  expect tab.color_at(css("canvas"), beside.x, beside.y).a == 255
}

test "resting on the middle of a trail doesn't turn the parcel to its snail" {
  player = Player()
  player.drag([poppy_start, square(2, 1, 1, :top), square(2, 1, 0, :top)])
  player.hold([poppy_start])
  wait(1s)
  expect not has_turned(player)
}

test "where two snails meet in a nook, a press picks up the one whose shell is on top" {
  player = Player()
  player.drag(bertie_way[..3])
  player.drag([poppy_start, square(2, 1, 1, :top), square(2, 1, 0, :top)])
  on_blue = player.shell_on(bertie_way[2]) + vec2(0.0, 0.1) * player.lens.scale
  expect player.sees_at(on_blue, blue)
  player.tap_at(on_blue)
  expect player.remark().starts_with("Drag Bertie")
}

// On this parcel, Basil's square is out of sight, and his shell shows in front of Winkle's trail.
test "a tap on a snail that peeps round a carton turns to it, and cuts no trail" {
  player = Player(number: 23)
  var board = copy player.solution
  board.shorten(2, 1)
  player.take_over(23, board)
  on_green = player.shell_on(board.head(2)) + vec2(-0.15, -0.18) * player.lens.scale
  expect player.sees_at(on_green, green)
  player.tap_at(on_green)
  expect player.tally()[0] == "7 of 8" and player.remark().starts_with("Drag Basil")
  wait(1s)
  expect not player.sees_at(on_green, green)
}

// How close together the two closest shells show.
fn elbow_room(player: Player, board: Board) -> F64 {
  shells = board.snails().map(snail => player.shell_on(board.head(snail)))
  gaps = board.snails().flat_map(i => shells[..i].map(other => (other - shells[i]).length()))
  gaps.min() else panic("a parcel has several snails")
}

test "wherever a snail's shell shows, a press picks that snail and changes no trail" {
  set_time_limit(2m)
  number = each(1, 23, 120)
  player = Player(number: number)
  var rng = random.new(number), presses = 0
  drawn = List.filled_by(40, _ => muddled(player.solution.cleared(), rng.below(60), edit rng))
  for board in drawn.sorted_by(one => elbow_room(player, one))[..2] {
    player.take_over(number, board)
    tally = player.tally()
    for way in compass {
      for snail in board.snails() {
        point = player.shell_on(board.head(snail)) + way * 0.15 * player.lens.scale
        if not player.sees_at(point, character(snail).color()) { continue }

        // The touch is broken off, since a tap could turn the parcel.
        player.tab.finger_down(css("canvas"), point.x, point.y)
        expect player.chosen() == character(snail).title
        player.tab.cancel_touch()
        presses += 1
      }
    }

    expect player.tally() == tally
  }

  expect presses >= 10
}

test "the tap that solves a parcel doesn't also press Wrap it up, which appears under it" {
  player = Player.with_save(basil_still_to_go, width: 360, height: 560, pointer: :finger)
  player.press_at(:finger, vec2(155.0, 292.0), held_for: 80ms)
  player.expect_delivered(37)
  player.tab.tap("Wrap it up")
  expect player.receipt() == [] and player.tab.is_visible("Unwrap")
}

// A press on anything else, even something that isn't a button, would take the focus from Next
// parcel.
test "on any screen, a tap anywhere on the last stamp unwraps the parcel and presses nothing else" {
  set_time_limit(3m)
  (width, height) = each((320, 568), (375, 553), (360, 640), (640, 360), (820, 1100))
  var player = Player.with_save(basil_still_to_go, width: width, height: height, pointer: :finger)
  canvas = player.tab.bounding_box(css("canvas"))
  var rng = random.new(width)
  for way in compass {
    spot = way * 0.4 + vec2(way.y, way.x) * (0.8 * rng.float() - 0.4)
    point = player.lens.project(Pose.of(basil_stamp).at(spot)) + vec2(canvas.x, canvas.y)
    player.press_at(:finger, point, held_for: Duration.from_ms(rng.below(200)))
    player.expect_delivered(37)
    expect player.tab.is_focused("Next parcel")
    player.reload_with(basil_still_to_go)
  }
}
