// Paints the string. Where it's taut it lies on the paper, and where it's slack it stands up in an
// arch that a snail can crawl under.
import browser
import math { pi }
import ../scene/camera { Lens }
import ../scene/pose { Point, Pose, compass }
import ./paper { along_border }
import ./pen { Pen, dot, fill_with, line, lit, sample, trace_line }

const thickness = 0.1

// The pen is set to the square.
pub fn paint_taut(pen: Pen, border: Int, light: F64) {
  line(pen, along_border(border, inset: 0.05), "rgb(60 30 5 / 0.18)", 0.1)
  paint_strand(pen, along_border(border), 1.0, light)
}

// An arch is hard to make out when it's seen end-on, so an arrow on the paper points under it. The
// pen is set to the square.
pub fn paint_way_under(pen: Pen, border: Int) {
  (outward, sideways) = (compass[border], compass[border].perpendicular() * 0.17)
  trace_line(pen, [outward * 0.24 - sideways, outward * 0.45, outward * 0.24 + sideways])
  fill_with(pen, "rgb(255 252 240 / 0.9)")
}

// The pen is set to the canvas. The arch leans to one side, so that it shows from above as well.
pub fn paint_slack(pen: Pen, lens: Lens, pose: Pose, border: Int) {
  [from, to] = along_border(border)
  arch = sample(0.0, pi, 16, angle => {
    foot = from.mix(to, (1.0 - angle.cos()) / 2.0)
    lens.project(pose.at(foot + compass[border] * 0.16 * angle.sin(), height: 0.5 * angle.sin()))
  })

  for end in [from, to] {
    dot(pen, lens.project(pose.at(end)), 0.08 * lens.scale, "#7c241e")
  }

  paint_strand(pen, arch, lens.scale * 0.8, 1.0)
}

fn paint_strand(pen: Pen, points: [Point], scale: F64, light: F64) {
  pen.save()
  line(pen, points, "#7c241e", thickness * 1.3 * scale)
  line(pen, points, lit(0xfff6e2, light), thickness * scale)

  // The stripes read the same from either end, since both squares at a border paint its string.
  pen.set_line_dash([0.1 * scale, 0.1 * scale])
  pen.line_dash_offset = 0.05 * scale
  line(pen, points, lit(0xb8342b, light), thickness * scale)
  pen.restore()
}
