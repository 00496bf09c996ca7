// Paints one square of brown paper. The pen is set so that the square runs from -0.5 to 0.5.
import browser
import vectors { vec2 }
import ../rules/shape { Fold }
import ../scene/patches { Patch }
import ../scene/pose { Point, compass }
import ./pen { Color, Pen, line, lit, stroke_with }

const carton_colors: [Color; 4] = [0xdcb585, 0xcfa06e, 0xe3c497, 0xd6a87a]

pub fn paint_paper(pen: Pen, patch: Patch, number: Int, light: F64) {
  color = carton_colors[patch.carton % carton_colors.size]
  pen.fill_style = lit(color, light + 0.025 * scatter(number))
  pen.fill_rect(-0.5, -0.5, 1, 1)
  paint_fibers(pen, number)
  for i, border in patch.borders {
    if border.fold == :nook { paint_nook_shade(pen, i) }
    if border.is_taped {
      line(pen, along_border(i, inset: 0.08), "rgb(255 246 214 / 0.3)", 0.16)
    }
  }

  for i, border in patch.borders {
    (shade, width) = crease(border.fold)
    line(pen, along_border(i), lit(color, light * shade), width)
  }
}

fn paint_nook_shade(pen: Pen, border: Int) {
  shade = pen.create_linear_gradient(compass[border].x / 2.0, compass[border].y / 2.0, 0, 0)
  shade.add_color_stop(0, "rgb(80 40 10 / 0.3)")
  shade.add_color_stop(1, "rgb(80 40 10 / 0)")
  pen.fill_style = shade
  pen.fill_rect(-0.5, -0.5, 1, 1)
}

// This goes where the paper turns out of sight, so that it doesn't seem to join what's behind it.
pub fn paint_outline(pen: Pen, border: Int) { line(pen, along_border(border), "#57361b", 0.06) }

table crease(fold: Fold) -> (F64, F64) {
  :flat  => (0.82, 0.024)
  :brink => (1.14, 0.036)
  :nook  => (0.6, 0.036)
}

// The two ends of a border, or of a line that's parallel to it.
pub fn along_border(border: Int, inset: F64 = 0.0) -> [Point; 2] {
  middle = compass[border] * (0.5 - inset)
  half = compass[border].perpendicular() / 2.0
  [middle - half, middle + half]
}

fn paint_fibers(pen: Pen, number: Int) {
  pen.begin_path()
  for fiber in 0..7 {
    seed = number * 31 + fiber * 4
    start = vec2(scatter(seed), scatter(seed + 1)) * 0.8
    pen.move_to(start.x, start.y)
    pen.line_to(start.x + scatter(seed + 2) * 0.16, start.y + scatter(seed + 3) * 0.16)
  }

  stroke_with(pen, "rgb(96 56 20 / 0.16)", 0.012)
}

// A number from -0.5 to 0.5 that looks random, and is the same in every frame.
fn scatter(seed: Int) -> F64 {
  ((F64(seed) * 12.9898).sin() * 43758.5453).floor_mod(1.0) - 0.5
}
