import math { pi }
import test_tabs { css, open_tab, wait }
import ./first_parcel { basil_stamp, poppy_stamp }
import ./player { Player, brown, green, red, stamp_corner, white }
import ./rules/grid { Square }
import ./rules/samples { square }
import ./scene/pose { Pose, about, compass, direction }

with test_tabs

test "a parcel in brown paper is in the middle of the canvas" {
  tab = open_tab("/")
  wait(100ms)
  box = tab.bounding_box(css("canvas"))
  middle = tab.color_at(css("canvas"), box.width / 2.0, box.height / 2.0)
  expect middle.a == 255 and middle.r > middle.g > middle.b
  expect tab.color_at(css("canvas"), 5.0, 5.0).a == 0
}

test "the stamps and the address are painted on their own squares" {
  player = Player()
  expect player.sees(poppy_stamp, red, spot: stamp_corner)
  expect player.sees(basil_stamp, green, spot: stamp_corner)
  for x, color in [white, white, brown] {
    expect player.sees(square(x, 1, 2, :front), color, spot: vec2(0.0, 0.34))
  }
}

// On the third parcel, the string goes round between x = 4 and x = 5.
test "string is passed where it's painted slack, and not where it's painted taut" {
  player = Player(number: 3)
  expect player.sees(square(5, 1, 1, :front), white, spot: vec2(-0.31, 0.0))
  expect player.sees(square(5, 0, 1, :front), brown, spot: vec2(-0.31, 0.0))
  player.drag([square(4, 1, 0, :top)])
  expect player.remark() == "Poppy can't get under taut string. Look for a slack loop."
  expect player.tally() == ["0 of 4", "62"]
  player.drag([square(4, 1, 1, :top)])
  expect player.tally() == ["0 of 4", "60"]
}

test "the chosen snail's stamp shows through the parcel from the far side" {
  player = Player(number: 3)
  beside_emblem = player.point_of(square(0, 0, 0, :back)) + vec2(0.0, -0.13) * player.lens.scale
  expect not player.sees_at(beside_emblem, brown)
  player.drag([square(3, 1, 2, :right)])
  expect player.remark().starts_with("Drag Viola")
  expect player.sees_at(beside_emblem, brown)
}

const string_red = 0xb8342b

// Where an arch stands over a border. It leans across, toward the right, the top or the front.
fn arch_points(player: Player, from: Square, border: Int) -> List<Point> {
  lean = if from.side.headings()[border] is :right | :top | :front { 0.16 } else { -0.16 }
  List.filled_by(31, i => {
    (along, rise) = ((F64(i) * pi / 30.0).cos(), (F64(i) * pi / 30.0).sin())
    foot = compass[border] * (0.5 + lean * rise) + compass[border].perpendicular() * along / 2.0
    player.lens.project(Pose.of(from).at(foot, height: rise / 2.0))
  })
}

// Reads back every border that has string, unless something stands in front of it. Returns how many
// taut and slack ones it could see.
fn expect_string_painted(player: Player) -> (Int, Int) {
  (parcel, lens) = (player.solution.parcel, player.lens)
  squares = parcel.shape.squares()
  strung = squares.flat_map(one => [0, 1, 2, 3].filter_map(border => {
    (one, border, try parcel.string.get(one.edge(one.side.headings()[border])) == :slack)
  }))

  arches = strung
    .filter(((_, _, is_slack)) => is_slack)
    .flat_map(((one, border, _)) => arch_points(player, one, border))
  ends =
    parcel.snails.flat_map(snail => [player.point_of(snail.start), player.point_of(snail.stamp)])

  var seen = List<Bool>()
  for (one, border, is_slack) in strung {
    outward = compass[border]
    arrow = lens.project(Pose.of(one).at(outward * 0.31))
    stripe = lens.project(Pose.of(one).at(outward * 0.48 + outward.perpendicular() * 0.1))
    crown = arch_points(player, one, border)[15]
    is_clear = [arrow, stripe].all(point => {
      lens.pick(squares, point) == one
        and ends.all(end => (end - point).length() > 0.7 * lens.scale)
        and arches.all(arch => (arch - point).length() > 0.07 * lens.scale)
    })

    if not is_clear { continue }

    // The address label is as white as an arrow.
    if not parcel.address.has(one) { expect player.sees_at(arrow, white) == is_slack }
    expect player.sees_at(stripe, string_red) == not is_slack
    if is_slack {
      expect not player.sees_at(crown, brown)
        and player.tab.color_at(css("canvas"), crown.x, crown.y).a == 255
    }

    seen.push(is_slack)
  }

  (seen.count(is_slack => not is_slack), seen.count(is_slack => is_slack))
}

test "all round a parcel, slack string has an arch and arrows, and taut string lies flat" {
  set_time_limit(2m)
  var player = Player(number: each(6, 12, 60, 120))
  near = expect_string_painted(player)
  player.tab.set_reduced_motion(true)
  player.tab.click("Turn over")
  wait(500ms)
  player.lens.camera.rotation = about(direction(:right), pi).times(player.lens.camera.rotation)
  far = expect_string_painted(player)
  expect near.0 + far.0 >= 10 and near.1 + far.1 >= 4
}
