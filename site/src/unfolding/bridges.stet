// A trail that can't lie flat has to be torn, and a dotted arc then joins its ends.
import ../scene/camera { Lens }
import ../scene/pose { Point, Pose }
import ../scene/scene { Stretch }

// These are points on the canvas. The arc bends toward `bulge`, but doesn't reach it.
pub data Bridge { from: Point, bulge: Point, to: Point }

pub fn bridges_of(track: [Stretch], poses: [Pose], lens: Lens) -> List<Bridge> {
  var bridges = List<Bridge>()
  for i in 1..track.size {
    from = lens.project(poses[track[i - 1].patch].at(track[i - 1].bend.exit))
    to = lens.project(poses[track[i].patch].at(track[i].bend.entry))
    if (to - from).length() < 1.0 { continue }
    bridges.push(Bridge { from, bulge: from.mix(to, 0.5) + (to - from).perpendicular() * 0.3, to })
  }

  bridges
}
