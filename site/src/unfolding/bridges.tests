import random
import vectors { vec2 }
import ../making/puzzle { Puzzle }
import ../making/recipes { ParcelNumber, last_parcel }
import ../rules/board { Board }
import ../rules/grid { Square }
import ../rules/samples { muddled, rerouted }
import ../scene/camera { Camera }
import ../scene/pose { compass }
import ../scene/scene { Scene }
import ./unwrapping { Unwrapping }

// The border of `from` that touches `to` on the wrapped parcel. This goes by where they are in
// space.
fn border_between(from: Square, to: Square) -> Int {
  compass.find_where(way => (Pose.of(from).at(way / 2.0) - Pose.of(to).center).length() < 0.501)
    else panic("the squares don't touch")
}

fn opened(board: Board, canvas_size: Point) -> Unwrapping {
  var paper = Unwrapping(board, Camera.facing(board.parcel.shape), canvas_size)
  paper.advance(10.0, true)
  paper
}

fn is_on_canvas(point: Point, size: Point) -> Bool {
  0.0 < point.x < size.x and 0.0 < point.y < size.y
}

fn expect_bridged(board: Board, canvas_size: Point) {
  (paper, scene) = (opened(board, canvas_size), Scene.of(board))
  (flat, tears, lens) = (paper.poses(), paper.tears(), Lens(paper.camera(), canvas_size))
  squares = board.parcel.shape.squares()
  for snail, trail in board.trails {
    places = trail.filter_map(square => squares.find(square))
    var torn = List<(Point, Point)>()
    for i in 1..trail.size {
      (exit, entry) =
        (border_between(trail[i - 1], trail[i]), border_between(trail[i], trail[i - 1]))
      from = lens.project(flat[places[i - 1]].at(compass[exit] / 2.0))
      to = lens.project(flat[places[i]].at(compass[entry] / 2.0))
      is_torn = (to - from).length() > 0.001
      expect tears[places[i - 1]].has(exit) == is_torn and tears[places[i]].has(entry) == is_torn
      if is_torn { torn.push((from, to)) }
    }

    bridges = bridges_of(scene.tracks[snail], flat, lens)
    expect bridges.map(bridge => (bridge.from, bridge.to)) == torn
    for bridge in bridges {
      expect is_on_canvas(bridge.from.mix(bridge.to, 0.5).mix(bridge.bulge, 0.5), canvas_size)
    }
  }

  for pose in flat {
    corners = compass.map(way => lens.project(pose.at((way + way.perpendicular()) / 2.0)))
    expect corners.all(corner => is_on_canvas(corner, canvas_size))
  }
}

test "on every parcel, an arc joins the two ends wherever a trail is torn, and nowhere else" {
  set_time_limit(2m)
  number = ParcelNumber(each(1..=last_parcel))
  solution = Puzzle.numbered(number).solution
  var rng = random.new(number)
  expect_bridged(solution, vec2(900.0, 600.0))
  expect_bridged(rerouted(solution, edit rng), vec2(390.0, 500.0))
  expect_bridged(muddled(solution.cleared(), 400, edit rng), vec2(640.0, 240.0))
}
