// Paints the marks that help with the chosen snail: where it is, where it can step, and where its
// stamp is if that's out of sight.
import browser
import vectors { vec2 }
import ../rules/board { Board }
import ../rules/grid { Square }
import ../rules/leading
import ../scene/camera { Lens }
import ../scene/pose { Point, Pose }
import ../village { Character, character }
import ./pen { Pen, dot, fill_with, lit, stroke_with, trace_circle }
import ./postage { paint_emblem }

pub data Guide { who: Character, head: Square, steps: List<Square>, stamp: Square }

pub fn Guide.of(board: Board, snail: Int) -> Guide {
  Guide {
    who: character(snail),
    head: board.head(snail),
    steps: leading.open_steps(board, snail),
    stamp: board.parcel.snails[snail].stamp,
  }
}

// The pen is set to the square.
pub fn Guide.mark_square(self, pen: Pen, square: Square, seconds: F64) {
  if square == @head {
    pen.fill_style = "rgb(255 252 235 / 0.55)"
    pen.fill_rect(-0.47, -0.47, 0.94, 0.94)
  } else if @steps.has(square) {
    trace_circle(pen, vec2(0.0, 0.0), 0.13 + 0.015 * (seconds * 4.0).sin())
    stroke_with(pen, lit(@who.color(), 0.9), 0.045)
  }
}

// The pen is set to the canvas.
pub fn Guide.mark_hidden_stamp(self, pen: Pen, lens: Lens, squares: [Square]) {
  center = lens.project(Pose.of(@stamp).center)
  if @head == @stamp or lens.pick(squares, center) == @stamp { return }
  pen.save()
  pen.global_alpha = 0.45
  dot(pen, center, 0.2 * lens.scale, lit(@who.color(), 1.0))
  pen.global_alpha = 0.8
  pen.set_line_dash([4, 4])
  stroke_with(pen, "white", 2.0)
  paint_emblem(pen, @who, center, 0.11 * lens.scale)
  paint_caption(pen, "far side", center + vec2(0.0, 0.2 * lens.scale + 12.0))
  pen.restore()
}

fn paint_caption(pen: Pen, caption: Str, center: Point) {
  pen.font = "11px sans-serif"
  pen.text_align = :center
  width = pen.measure_text(caption).width + 10.0
  pen.begin_path()
  pen.round_rect(center.x - width / 2.0, center.y - 8.0, width, 16, 8)
  fill_with(pen, "#173d3b")
  pen.fill_style = "white"
  pen.fill_text(caption, center.x, center.y + 4.0)
}
