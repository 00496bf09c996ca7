// Where each square is while the wrapping opens out into its net.
import vectors { vec3 }
import ../rules/shape { Fold }
import ../scene/pose { Pose, about, compass, direction, quarter_turn }
import ./net { Net }
import ./scraps { Joint, Tile }

// The outermost hinges open first, and the innermost start this much of the way through.
const stagger = 0.4

// Runs from 0 to 1, with a gentle start and end.
pub fn ease(t: F64) -> F64 {
  share = t.clamp(0.0, 1.0)
  share * share * (3.0 - 2.0 * share)
}

// The paper is on the parcel when `progress` is 0, and lies in its first tile's plane at 1.
pub fn unfold(net: Net, wrapped: [Pose], progress: F64) -> List<Pose> {
  var poses: List<Pose> = wrapped
  for i, tile in net.tiles {
    delay = stagger * (1.0 - F64(i) / F64(net.tiles.size))
    opened = ease((progress - delay) / (1.0 - stagger))
    poses[tile.square] = if tile.hinge is some(hinge) {
      swing(poses[hinge.from], hinge, opened)
    } else {
      flat = lay_beside(wrapped[net.tiles[0].square], net.tiles[0], tile)
      glide(wrapped[tile.square], flat, ease(progress))
    }
  }

  poses
}

table fold_angle(fold: Fold) -> F64 {
  :flat  => 0.0
  :brink => quarter_turn
  :nook  => -quarter_turn
}

// The pose of the square that hangs from `parent` by this hinge.
fn swing(parent: Pose, hinge: Joint, opened: F64) -> Pose {
  outward = compass[hinge.border]
  fold = about(vec3(outward.y, outward.x, 0.0), fold_angle(hinge.fold) * (1.0 - opened))
  rotation = parent.rotation.times(fold).times(clockwise(hinge.border + 2 - hinge.back))
  at_hinge = Pose { center: parent.at(outward / 2.0), rotation }
  Pose { center: at_hinge.at(-compass[hinge.back] / 2.0), rotation }
}

fn lay_beside(first_pose: Pose, first: Tile, tile: Tile) -> Pose {
  center = first_pose.at(vectors.vec2(F64(tile.x - first.x), F64(tile.y - first.y)))
  Pose { center, rotation: first_pose.rotation.times(clockwise(tile.turns)) }
}

fn glide(from: Pose, to: Pose, share: F64) -> Pose {
  Pose {
    center: from.center.mix(to.center, share),
    rotation: from.rotation.slerp(to.rotation, share),
  }
}

fn clockwise(quarters: Int) -> pose.Rotation {
  about(direction(:back), F64(quarters) * quarter_turn)
}
