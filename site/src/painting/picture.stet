// Paints the whole parcel, from the farthest thing to the nearest.
import browser
import vectors { vec2, vec3 }
import ../scene/camera { Lens }
import ../scene/pose { Point, Pose, compass }
import ../scene/scene { Scene }
import ../village { Villager, character }
import ./guide { Guide }
import ./paper
import ./pen { Pen }
import ./postage
import ./sheet
import ./slime { Smear }
import ./snail { Figure }
import ./twine

// One frame. `poses` says where each patch is, and `distances` how far each snail has crawled.
// `tears` is empty until the wrapping opens, and the string is gone after that.
pub data Picture {
  scene: read Scene,
  addressee: Villager,
  lens: Lens,
  poses: [Pose],
  tears: [List<Int>],
  distances: [F64],
  is_flat: Bool,
  guide: Guide?,
  seconds: F64,
}

type Part = square(patch: Int) | arch(patch: Int, border: Int) | crawler(snail: Int)

pub fn Picture.paint(self, pen: Pen) {
  @paint_shadow(pen)
  smears = @smears()
  for part in @parts() {
    match part {
      :square(patch) => @paint_square(pen, patch, smears.get(patch))
      :arch(patch, border) => twine.paint_slack(pen, @lens, @poses[patch], border)
      :crawler(snail) => @figure(snail).paint(pen)
    }
  }

  if @guide is some(guide) { guide.mark_hidden_stamp(pen, @lens, @scene.squares()) }
  if @is_flat { @paint_flourishes(pen) }
}

// The snail whose shell is painted at the point, with no paper or other shell over it.
pub fn Picture.snail_at(self, point: Point) -> Int? {
  for part in @parts().reversed() {
    match part {
      :square(patch) => if @lens.covers(@poses[patch], point) { return none }
      :arch(..) => {}
      :crawler(snail) => if @figure(snail).has_shell_at(point) { return snail }
    }
  }

  none
}

fn Picture.paint_flourishes(self, pen: Pen) {
  for snail, track in @scene.tracks {
    sheet.paint_bridges(pen, @lens, @poses, track, character(snail).color())
  }

  sheet.paint_sparkles(pen, @lens, @poses, @scene, @seconds)
}

fn Picture.is_tied(self) -> Bool { @tears.is_empty() }
fn Picture.faces_viewer(self, pose: Pose) -> Bool { @lens.nearness(pose.normal()) > 0.0 }

// The farthest comes first. What stands on a square is as near as the empty cube that it's in, and
// an arch is in two of those.
fn Picture.parts(self) -> List<Part> {
  var parts = List<(F64, Part)>()
  for patch, pose in @poses {
    if @faces_viewer(pose) or not @is_tied() {
      parts.push((@lens.nearness(pose.center), :square(patch)))
    }

    for i, border in @scene.patches[patch].borders {
      if not (border.has_arch and @is_tied()) { continue }
      beyond = @lens.nearness(pose.at(compass[i], height: 0.5))
      parts.push((max(@nearness_above(patch), beyond), :arch(patch, i)))
    }
  }

  for snail, distance in @distances {
    ends = [distance - 0.4, distance + 0.4].map(end => @scene.place_of(snail, end).0.patch)
    parts.push((max(@nearness_above(ends[0]), @nearness_above(ends[1])), :crawler(snail)))
  }

  parts.sorted_by(((nearness, _)) => nearness).map(((_, part)) => part)
}

fn Picture.nearness_above(self, patch: Int) -> F64 {
  @lens.nearness(@poses[patch].at(vec2(0.0, 0.0), height: 0.5))
}

// The slime that the snails have left so far, by patch.
fn Picture.smears(self) -> Map<Int, Smear> {
  var smears = Map<Int, Smear>()
  for snail, track in @scene.tracks {
    for i, stretch in track {
      reached = @distances[snail] - F64(i) + 0.5
      if reached <= 0.0 { break }
      color = character(snail).color()
      smears[stretch.patch] = Smear { color, bend: stretch.bend, is_start: i == 0, reached }
    }
  }

  smears
}

fn Picture.figure(self, snail: Int) -> Figure {
  (stretch, t) = @scene.place_of(snail, @distances[snail])
  Figure {
    character: character(snail),
    lens: @lens,
    pose: @poses[stretch.patch],
    spot: stretch.bend.at(t),
    forward: stretch.bend.direction_at(t),
    seconds: @seconds,
  }
}

fn Picture.paint_square(self, pen: Pen, number: Int, smear: Smear?) {
  pose = @poses[number]
  (center, right, down) = @lens.axes(pose)
  pen.save()
  pen.transform(right.x, right.y, down.x, down.y, center.x, center.y)
  if @faces_viewer(pose) {
    @paint_outside(pen, number, smear)
  } else {
    sheet.paint_inside(pen, @light_on(pose))
  }

  pen.restore()
}

fn Picture.paint_outside(self, pen: Pen, number: Int, smear: Smear?) {
  (patch, light) = (@scene.patches[number], @light_on(@poses[number]))
  paper.paint_paper(pen, patch, number, light)
  if @guide is some(guide) { guide.mark_square(pen, patch.square, @seconds) }
  if smear is some(slime) { slime.paint(pen, light) }
  if patch.stamp is some(snail) { postage.paint_stamp(pen, character(snail), light) }
  if @scene.address.has(patch.square) {
    postage.paint_address(pen, @scene.address, patch.square, @addressee, light)
  }

  if @is_tied() { return @paint_borders(pen, number) }
  for border in @tears[number] { sheet.paint_tear(pen, border) }
}

fn Picture.paint_borders(self, pen: Pen, number: Int) {
  pose = @poses[number]
  for i, border in @scene.patches[number].borders {
    falls_away = @lens.nearness(pose.at(compass[i])) < @lens.nearness(pose.center)
    if border.fold == :brink and falls_away { paper.paint_outline(pen, i) }
    match border.string {
      some(:taut) => twine.paint_taut(pen, i, @light_on(pose))
      some(:slack) => twine.paint_way_under(pen, i)
      none => {}
    }
  }
}

// The lamp is over the viewer's left shoulder, and stays there as the parcel turns.
fn Picture.light_on(self, pose: Pose) -> F64 {
  normal = @lens.camera.rotation.rotate(pose.normal())
  0.81 + 0.3 * normal.z.sign() * normal.dot(vec3(-0.48, 0.56, 0.68))
}

fn Picture.paint_shadow(self, pen: Pen) {
  centers = @poses.map(pose => @lens.project(pose.center))
  left = centers.map(center => center.x).min() else return
  right = centers.map(center => center.x).max() else return
  bottom = centers.map(center => center.y).max() else return
  fade = pen.create_radial_gradient(0, 0, 0, 0, 0, 1)
  fade.add_color_stop(0, "rgb(4 22 22 / 0.5)")
  fade.add_color_stop(1, "rgb(4 22 22 / 0)")
  pen.save()
  pen.translate((left + right) / 2.0, min(bottom, @lens.size.y - @lens.scale))
  pen.scale((right - left) * 0.6 + @lens.scale, @lens.scale)
  pen.fill_style = fade
  pen.fill_rect(-1, -1, 2, 2)
  pen.restore()
}
