// Paints the stamps and the address, each on a square that runs from -0.5 to 0.5.
import browser
import vectors { vec2 }
import ../rules/grid { Square }
import ../scene/pose { Point, compass }
import ../village { Character, Villager }
import ./pen { Pen, fill_with, line, lit, stroke_with, trace_line }

const white_paper = 0xfffaf0
const teeth_per_side = 6

pub fn paint_stamp(pen: Pen, owner: Character, light: F64) {
  pen.save()
  pen.rotate(if Int(owner) % 2 == 0 { 0.06 } else { -0.05 })
  trace_line(pen, compass.flat_map(perforated_side))
  pen.close_path()
  stroke_with(pen, "rgb(70 40 10 / 0.3)", 0.03)
  fill_with(pen, lit(white_paper, light))
  pen.fill_style = lit(owner.color(), light)
  pen.fill_rect(-0.29, -0.29, 0.58, 0.58)
  paint_emblem(pen, owner, vec2(0.0, 0.0), 0.2)
  pen.restore()
}

fn perforated_side(outward: Point) -> List<Point> {
  steps = teeth_per_side * 4
  List.filled_by(steps, i => {
    notch = [0.0, 0.0, 0.05, 0.0][i % 4]
    outward * (0.4 - notch) + outward.perpendicular() * (F64(i) / F64(steps) - 0.5) * 0.8
  })
}

pub fn paint_emblem(pen: Pen, owner: Character, center: Point, radius: F64) {
  pen.save()
  pen.translate(center.x, center.y)
  pen.scale(radius / 10.0, radius / 10.0)
  pen.fill_style = owner.ink
  pen.fill(Path2D(owner.emblem))
  pen.restore()
}

// Paints the part of the label that's on this square.
pub fn paint_address(pen: Pen, label: [Square], square: Square, to: Villager, light: F64) {
  (first, last) = (label[0].cube, label[label.size - 1].cube)
  size = vec2(F64(last.x - first.x + 1), F64(first.y - last.y + 1))
  pen.save()
  pen.begin_path()

  // Each part overlaps the next a little, to hide the line between their squares.
  pen.rect(-0.53, -0.53, 1.06, 1.06)
  pen.clip()
  pen.translate(F64(first.x - square.cube.x) - 0.5, F64(square.cube.y - first.y) - 0.5)
  paint_label(pen, size, light)
  write_address(pen, size, to)
  pen.restore()
}

fn paint_label(pen: Pen, size: Point, light: F64) {
  pen.fill_style = lit(white_paper, light)
  pen.fill_rect(0.05, 0.05, size.x - 0.1, size.y - 0.1)
  pen.line_width = 0.05
  pen.set_line_dash([0.12, 0.24])
  for i, color in [0xc63d33, 0x2f5c9e] {
    pen.line_dash_offset = F64(i) * 0.18
    pen.stroke_style = lit(color, light)
    pen.stroke_rect(0.075, 0.075, size.x - 0.15, size.y - 0.15)
  }
}

// Browsers lay out tiny fonts badly, so this counts the label as 200 wide.
fn write_address(pen: Pen, size: Point, to: Villager) {
  pen.translate(size.x / 2.0, size.y / 2.0)
  pen.scale(size.x / 200.0, size.x / 200.0)
  pen.fill_style = "#28305c"
  pen.text_align = :center
  pen.font = "italic bold 26px Georgia, serif"
  pen.fill_text(to.title, 0, -3, 165)
  pen.font = "italic 20px Georgia, serif"
  pen.fill_text(to.street, 0, 23, 165)
}
