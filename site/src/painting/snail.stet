// Paints a snail. It's modeled from balls and rounded rods, which look right from any side.
import browser
import math { tau }
import vectors { vec2, vec3 }
import extra/space
import ../scene/camera { Lens }
import ../scene/pose { Point, Pose, Vector }
import ../village { Character }
import ./pen { Pen, dot, line, lit, sample, stroke_with, trace_circle }
import ./postage { paint_emblem }

const skin = "#fff0cf"
const outline = "#5c3d22"
const outline_width = 0.018
const shell_center = vec3(-0.08, 0.0, 0.33)
const shell_radius = 0.27

// The snail is at `spot` on its square. In the model, x is forward, y is to the side and z is up.
pub data Figure {
  character: Character,
  lens: Lens,
  pose: Pose,
  spot: Point,
  forward: Point,
  seconds: F64,
}

data Rod { from: Vector, to: Vector, width: F64 }

pub fn Figure.paint(self, pen: Pen) {
  pen.save()
  pen.line_cap = :round
  pen.line_join = :round
  @paint_rods(pen, [
    Rod { from: vec3(-0.46, 0.0, 0.04), to: vec3(-0.2, 0.0, 0.07), width: 0.1 },
    Rod { from: vec3(-0.26, 0.0, 0.08), to: vec3(0.24, 0.0, 0.08), width: 0.2 },
    Rod { from: vec3(0.24, 0.0, 0.08), to: @head(), width: 0.2 },
  ])
  is_head_nearer = @nearness(@head()) > @nearness(shell_center)
  if not is_head_nearer { @paint_head(pen) }
  @paint_shell(pen)
  if is_head_nearer { @paint_head(pen) }
  pen.restore()
}

pub fn Figure.has_shell_at(self, point: Point) -> Bool {
  (point - @project(shell_center)).length() <= shell_radius * @lens.scale
}

fn Figure.place(self, part: Vector) -> Vector {
  @pose.at(@spot + @forward * part.x + @forward.perpendicular() * part.y, height: part.z)
}

fn Figure.project(self, part: Vector) -> Point { @lens.project(@place(part)) }
fn Figure.nearness(self, part: Vector) -> F64 { @lens.nearness(@place(part)) }

// Each snail sways in its own time.
fn Figure.sway(self, speed: F64) -> F64 { (@seconds * speed + F64(Int(@character)) * 2.0).sin() }

fn Figure.head(self) -> Vector { vec3(0.33, 0.025 * @sway(1.1), 0.2) }

// The outlines all go on first, so that the rods merge into one body.
fn Figure.paint_rods(self, pen: Pen, rods: [Rod]) {
  for (color, extra) in [(outline, 2.0 * outline_width), (skin, 0.0)] {
    for rod in rods {
      line(pen, [@project(rod.from), @project(rod.to)], color, (rod.width + extra) * @lens.scale)
    }
  }
}

fn Figure.paint_head(self, pen: Pen) {
  head = @head()
  eyes =
    [-1.0, 1.0].map(side => head + vec3(0.15 + 0.03 * @sway(2.0 + side * 0.3), side * 0.13, 0.24))
  stalks = eyes.map(eye => Rod { from: head, to: eye, width: 0.04 })
  @paint_rods(pen, stalks + [Rod { from: head, to: head + vec3(0.02, 0.0, 0.0), width: 0.21 }])
  for eye in eyes.sorted_by(one => @nearness(one)) {
    dot(pen, @project(eye), 0.066 * @lens.scale, "white")
    stroke_with(pen, outline, outline_width * @lens.scale)
    dot(pen, @project(eye + vec3(0.02, 0.0, 0.0)), 0.033 * @lens.scale, "#241a14")
  }
}

fn Figure.paint_shell(self, pen: Pen) {
  (center, radius) = (@project(shell_center), shell_radius * @lens.scale)
  glint = center - vec2(0.35, 0.45) * radius
  gloss = pen.create_radial_gradient(glint.x, glint.y, 0, center.x, center.y, radius)
  color = @character.color()
  gloss.add_color_stop(0, lit(color, 1.5))
  gloss.add_color_stop(0.6, lit(color, 1.05))
  gloss.add_color_stop(1, lit(color, 0.8))
  trace_circle(pen, center, radius)
  pen.fill_style = gloss
  pen.fill()
  stroke_with(pen, lit(color, 0.45), outline_width * 1.3 * @lens.scale)
  line(pen, @whorl(center, radius), lit(color, 0.55), outline_width * 1.3 * @lens.scale)
  paint_emblem(pen, @character, center, radius * 0.42)
}

// The spiral always faces the viewer, and starts from the side that the head is on.
fn Figure.whorl(self, center: Point, radius: F64) -> List<Point> {
  mouth = (@project(@head()) - center).normalize_or_zero()
  sample(
    0.0,
    1.0,
    36,
    t => mouth.rotate(space.direction(t * tau * 1.6)) * radius * (1.0 - 0.48 * t) + center,
  )
}
