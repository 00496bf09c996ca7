// Paints the whole parcel, from the farthest thing to the nearest.
import browser
import vectors { vec2, vec3 }
import ../scene/camera { Lens }
import ../scene/patches { Patch }
import ../scene/pose { Pose }
import ./paper
import ./pen { Pen }

// `poses` says where each of the patches is.
pub data Picture { lens: Lens, patches: [Patch], poses: [Pose] }

pub fn Picture.paint(self, pen: Pen) {
  @paint_shadow(pen)
  numbers = List.filled_by(@poses.size, number => number)
  facing = numbers.filter(number => @lens.nearness(@poses[number].normal()) > 0.0)
  for number in facing.sorted_by(number => @lens.nearness(@poses[number].center)) {
    @paint_square(pen, number)
  }
}

fn Picture.paint_square(self, pen: Pen, number: Int) {
  (center, right, down) = @lens.axes(@poses[number])
  pen.save()
  pen.transform(right.x, right.y, down.x, down.y, center.x, center.y)
  paper.paint_paper(pen, @patches[number], number, @light_on(@poses[number]))
  pen.restore()
}

// The lamp is over the viewer's left shoulder, and stays there as the parcel turns.
fn Picture.light_on(self, pose: Pose) -> F64 {
  0.72 + 0.36 * @lens.camera.rotation.rotate(pose.normal()).dot(vec3(-0.25, 0.58, 0.78)).abs()
}

fn Picture.paint_shadow(self, pen: Pen) {
  centers = @poses.map(pose => @lens.project(pose.center))
  left = centers.map(center => center.x).min() else return
  right = centers.map(center => center.x).max() else return
  bottom = centers.map(center => center.y).max() else return
  fade = pen.create_radial_gradient(0, 0, 0, 0, 0, 1)
  fade.add_color_stop(0, "rgb(4 22 22 / 0.5)")
  fade.add_color_stop(1, "rgb(4 22 22 / 0)")
  pen.save()
  pen.translate((left + right) / 2.0, bottom)
  pen.scale((right - left) * 0.6 + @lens.scale, @lens.scale)
  pen.fill_style = fade
  pen.fill_rect(-1, -1, 2, 2)
  pen.restore()
}
