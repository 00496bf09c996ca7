// Paints what shows only once the wrapping is off.
import browser
import ../scene/camera { Lens }
import ../scene/pose { Pose, compass }
import ../scene/scene { Scene, Stretch }
import ../unfolding/bridges { bridges_of }
import ./paper { along_border }
import ./pen { Color, Pen, dot, line, lit, stroke_with }

const sparkle_spacing = 7.0
const sparkle_speed = 2.5

// The pen is set to the square.
pub fn paint_inside(pen: Pen, light: F64) {
  pen.fill_style = lit(0xf0dfbd, light)
  pen.fill_rect(-0.51, -0.51, 1.02, 1.02)
}

// The pen is set to the square.
pub fn paint_tear(pen: Pen, border: Int) {
  [from, to] = along_border(border)
  ragged = List.filled_by(7, i => from.mix(to, F64(i) / 6.0) + compass[border] * F64(i % 2) * 0.035)
  line(pen, ragged, "#fcf0d6", 0.05)
}

// The pen is set to the canvas.
pub fn paint_bridges(pen: Pen, lens: Lens, poses: [Pose], track: [Stretch], color: Color) {
  pen.save()
  pen.line_cap = :round
  pen.set_line_dash([0.0, 0.3 * lens.scale])
  for bridge in bridges_of(track, poses, lens) {
    pen.begin_path()
    pen.move_to(bridge.from.x, bridge.from.y)
    pen.quadratic_curve_to(bridge.bulge.x, bridge.bulge.y, bridge.to.x, bridge.to.y)
    stroke_with(pen, "white", 0.22 * lens.scale)
    stroke_with(pen, lit(color, 1.0), 0.16 * lens.scale)
  }

  pen.restore()
}

// Sparkles run along each trail toward its stamp, for the eye to follow.
pub fn paint_sparkles(pen: Pen, lens: Lens, poses: [Pose], scene: Scene, seconds: F64) {
  for snail, track in scene.tracks {
    var distance = (seconds * sparkle_speed).floor_mod(sparkle_spacing)
    while distance < F64(track.size) - 1.6 {
      (stretch, t) = scene.place_of(snail, distance)
      center = lens.project(poses[stretch.patch].at(stretch.bend.at(t)))
      dot(pen, center, 0.2 * lens.scale, "rgb(255 255 255 / 0.35)")
      dot(pen, center, 0.1 * lens.scale, "white")
      distance += sparkle_spacing
    }
  }
}
