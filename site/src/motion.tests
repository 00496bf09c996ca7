import random
import test_tabs { css, wait }
import ./first_parcel { poppy_way, short_delivery }
import ./player { Player, blue, green, red, stamp_corner, turquoise }
import ./rules/board { Board }
import ./rules/samples { rerouted, square }
import ./unfolding/bridges { Bridge, bridges_of }

with test_tabs

test "the solved wrapping unfolds, with each trail on its own squares" {
  set_time_limit(2m)
  var player = Player()
  player.deliver_by_drag()
  expect player.remark() == "Every snail is home! For first class, cover 37 more squares."
  wait(7s)
  expect_unfolded(player, short_delivery())
}

// The sheet that shows is the one that's torn to suit this board of the first parcel.
fn expect_unfolded(player: Player, board: Board) {
  var paper = Unwrapping(board, player.lens.camera, player.lens.size)
  paper.advance(7.0, true)
  (lens, flat, laid) = (Lens(paper.camera(), player.lens.size), paper.poses(), Scene.of(board))

  // A sparkle may be passing over one end of a bend, but not over both.
  for snail, color in [red, blue, green] {
    track = laid.tracks[snail]
    for stretch in track[1..track.size - 1] {
      ends = [0.15, 0.7].map(t => lens.project(flat[stretch.patch].at(stretch.bend.at(t))))
      expect ends.any(point => player.sees_at(point, color))
    }
  }
}

test "a parcel that's solved anew while it's being wrapped up is torn to suit its new trails" {
  set_time_limit(2m)
  var player = Player()
  player.deliver_by_drag()
  wait(6s)
  player.tab.click("Wrap it up")
  wait(600ms)
  for _ in 0..3 { player.tab.press("h") }
  wait(7s)
  expect_unfolded(player, player.solution)
}

test "however far the paper had opened and closed, it ends up torn for the trails that it has" {
  set_time_limit(2m)
  (opening, closing) = each((200ms, 0s), (2s, 200ms), (6s, 0s), (6s, 1s), (6s, 2s))
  player = Player()
  var rng = random.new(opening.ms() + closing.ms())
  boards = List.filled_by(2, _ => rerouted(player.solution, edit rng))
  expect boards[0] != boards[1]
  player.take_over(1, boards[0])
  player.tab.click("Unwrap")
  wait(opening)
  player.store(1, boards[1])
  wait(closing)
  player.tab.press_in("Unwrap", "enter")
  wait(7s)
  expect_unfolded(player, boards[1])
}

test "an unwrapped parcel can't be changed until it's wrapped up again" {
  set_time_limit(2m)
  var player = Player()
  player.deliver_by_drag()
  player.drag([square(1, 0, 0, :bottom)])
  player.tab.press("ctrl+z")
  expect player.tally() == ["3 of 3", "37"]
  player.tab.click("Wrap it up")
  player.tab.click("Unwrap")
  player.tab.click("Wrap it up")
  player.tab.click("Undo")
  expect player.tally() == ["2 of 3", "45"]
  expect not player.tab.is_visible("Unwrap")
}

test "with reduced motion, a turn is over by the next frame" {
  var player = Player()
  player.tab.set_reduced_motion(true)
  player.tab.click("Turn left")
  wait(250ms)
  turned = player.lens.camera.rotation.times(about(direction(:top), -pose.quarter_turn))
  player.lens.camera = Camera.around(player.solution.parcel.shape.squares().map(Pose.of), turned)
  expect player.sees(poppy_way[6], red, spot: stamp_corner)
}

test "a dotted arc in the snail's color joins the ends of a torn trail" {
  set_time_limit(2m)
  player = Player(number: 15)
  player.tab.set_reduced_motion(true)
  for _ in player.solution.trails { player.tab.press("h") }
  wait(1s)

  var paper = Unwrapping(player.solution, player.lens.camera, player.lens.size)
  paper.advance(7.0, true)
  lens = Lens(paper.camera(), player.lens.size)
  [bridge] = bridges_of(Scene.of(player.solution).tracks[5], paper.poses(), lens)
    else panic("Winkle's trail is torn just once")
  points = points_along(bridge, 0.15 * lens.scale)
  for dot in 0..points.size by 2 { expect player.sees_at(points[dot], turquoise) }

  // The second half of the arc passes over Winkle's own trail, which shows through its gaps.
  for gap in 1..points.size / 2 by 2 { expect not player.sees_at(points[gap], turquoise) }
}

// Points that are this far apart along the arc, from its start.
fn points_along(bridge: Bridge, spacing: F64) -> List<Point> {
  var points = List<Point>(), last = bridge.from, length = 0.0
  for i in 0..=5000 {
    t = F64(i) / 5000.0
    point = bridge.from.mix(bridge.bulge, t).mix(bridge.bulge.mix(bridge.to, t), t)
    length += (point - last).length()
    last = point
    if length >= F64(points.size) * spacing { points.push(point) }
  }

  points
}
