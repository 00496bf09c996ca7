// The show at the end of a parcel: the paper opens out, and the camera comes round to face it.
import math { tau }
import ../rules/board { Board }
import ../rules/grid { Square }
import ../scene/camera { Camera, Lens }
import ../scene/pose { Point, Pose, Rotation, about, direction }
import ./hinges { ease, unfold }
import ./net { Net }

const seconds_to_open = 4.5
const seconds_to_close = 1.2

// The paper waits this share of its opening time, while the last snail arrives.
const pause = 0.12

// The sheet leans back a little, so that the snails on it still look solid.
const lean = -0.35

// The net is torn to suit `trails`.
pub type Unwrapping {
  trails: List<List<Square>>,
  net: Net,
  wrapped: List<Pose>,
  start: Camera,
  end: Rotation,
  progress: F64,
}

pub fn Unwrapping.new(board: Board, start: Camera, canvas_size: Point) -> Unwrapping {
  squares = board.parcel.shape.squares()
  (net, wrapped) = (Net.of(board), squares.map(Pose.of))
  flat = unfold(net, wrapped, 1.0)
  label = flat[squares.find_where(square => board.parcel.address.has(square)) else 0]
  end = best_view(flat, label, canvas_size)
  Unwrapping { trails: board.trails, net, wrapped, start, end, progress: -pause }
}

pub fn Unwrapping.suits(self, board: Board) -> Bool { @trails == board.trails }

// Turns the sheet to fill the canvas, but gives up some size to have the address the right way up.
fn best_view(flat: [Pose], label: Pose, canvas_size: Point) -> Rotation {
  angles = List.filled_by(24, i => F64(i) * tau / 24.0)
  best = angles.max_by(angle => {
    Lens(Camera.framing(flat, view_at(label, angle)), canvas_size).scale * (8.0 + angle.cos())
  })

  view_at(label, best else 0.0)
}

fn view_at(label: Pose, angle: F64) -> Rotation {
  turned = about(direction(:front), angle).times(label.rotation.inverse())
  about(direction(:right), lean).times(turned)
}

pub fn Unwrapping.advance(edit self, seconds: F64, is_opening: Bool) {
  change = if is_opening { seconds / seconds_to_open } else { -seconds / seconds_to_close }
  @progress = min(@progress + change, 1.0)
}

pub fn Unwrapping.is_closed(self) -> Bool { @progress <= 0.0 }
pub fn Unwrapping.is_flat(self) -> Bool { @progress >= 1.0 }
pub fn Unwrapping.poses(self) -> List<Pose> { unfold(@net, @wrapped, @progress) }

// Each square's torn borders, or nothing if the paper hasn't begun to open.
pub fn Unwrapping.tears(self) -> List<List<Int>> {
  if @is_closed() { [] } else { @net.tears }
}

pub fn Unwrapping.camera(self) -> Camera {
  close_up = Camera.framing(@poses(), @start.rotation.slerp(@end, ease(@progress)))
  Camera { ..close_up, extent: close_up.extent.max(@start.extent) }
}
