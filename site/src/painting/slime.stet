// Paints the piece of a trail that's on one square, which runs from -0.5 to 0.5.
import browser
import vectors { vec2 }
import ../scene/track { Bend }
import ./pen { Color, Pen, dot, line, lit, sample }

// A trail runs this far past a border, to hide the line between the squares.
const overlap = 0.03

// `reached` says how much of the bend the snail has crawled, and is over 1 once it has gone on.
pub data Smear { color: Color, bend: Bend, is_start: Bool, reached: F64 }

pub fn Smear.paint(self, pen: Pen, light: F64) {
  from = if @is_start { 0.5 } else { -overlap }
  to = min(@reached, 1.0 + overlap)

  // Each coat is a little longer than the one under it, or that would show at the joins.
  for (shade, width, trim) in [(0.62, 0.42, 0.015), (1.0, 0.35, 0.0)] {
    color = lit(@color, light * shade)
    line(pen, sample(from + trim, to - trim, 10, t => @bend.at(t)), color, width)
    if @is_start { dot(pen, vec2(0.0, 0.0), width / 2.0 + 0.08, color) }
    if @reached < 1.0 { dot(pen, @bend.at(to), width / 2.0, color) }
  }

  if @reached > 0.9 { @paint_glint(pen) }
}

fn Smear.paint_glint(self, pen: Pen) {
  glint = sample(0.2, 0.8, 6, t => @bend.at(t) + @bend.direction_at(t).perpendicular() * 0.07)
  pen.line_cap = :round
  line(pen, glint[..5], "rgb(255 255 255 / 0.45)", 0.05)
  pen.line_cap = :butt
  dot(pen, glint[6], 0.028, "rgb(255 255 255 / 0.6)")
}
