// Colors and simple shapes, for the other files here to paint with.
import browser
import math { tau }
import ../scene/pose { Point }

pub type Pen = CanvasRenderingContext2D

// Red, green and blue, as in 0xff8800.
pub type Color = Int

// The color in a light that's 1 at its usual strength.
pub fn lit(color: Color, light: F64) -> Text {
  "rgb({channel(color >> 16, light)} {channel(color >> 8, light)} {channel(color, light)})"
}

fn channel(bits: Int, light: F64) -> Int { (F64(bits & 0xff) * light).to_int_clamped(0, 255) }

expect lit(0xff8002, 0.5) == "rgb(127 64 1)"

pub fn trace_line(pen: Pen, points: [Point]) {
  pen.begin_path()
  for point in points { pen.line_to(point.x, point.y) }
}

pub fn stroke_with(pen: Pen, color: Str, width: F64) {
  pen.stroke_style = color
  pen.line_width = width
  pen.stroke()
}

pub fn fill_with(pen: Pen, color: Str) {
  pen.fill_style = color
  pen.fill()
}

pub fn line(pen: Pen, points: [Point], color: Str, width: F64) {
  trace_line(pen, points)
  stroke_with(pen, color, width)
}

pub fn trace_circle(pen: Pen, center: Point, radius: F64) {
  pen.begin_path()
  pen.arc(center.x, center.y, radius, 0, tau)
}

pub fn dot(pen: Pen, center: Point, radius: F64, color: Str) {
  trace_circle(pen, center, radius)
  fill_with(pen, color)
}

// Evenly spaced points of a curve, from `from` to `to`.
pub fn sample(from: F64, to: F64, steps: Size, curve: fn(F64) -> Point) -> List<Point> {
  List.filled_by(steps + 1, i => curve(from + (to - from) * F64(i) / F64(steps)))
}
