// The canvas that the parcel is shown on.
import browser
import vectors { vec2 }
import ./making/puzzle { Puzzle }
import ./painting/picture { Picture }
import ./scene/camera { Camera, Lens }
import ./scene/pose { Point, Pose }
import ./scene/scene { Scene }
import ./village

var board = Puzzle.numbered(1).solution.cleared()
live scene = Scene.of(@board)
live poses = @scene.patches.map(patch => Pose.of(patch.square))
live camera = Camera.facing(@board.parcel.shape)

pub view Stage() {
  <canvas role="img" aria-label="The parcel" on.mount={await animate(element)}></canvas>
}

fn animate(canvas: HTMLCanvasElement) {
  pen = canvas.get_context("2d") else return
  loop {
    now = await Window.next_frame()
    size = wipe(canvas, pen)
    distances = @board.trails.map(trail => F64(trail.size - 1))
    Picture {
      scene: @scene,
      addressee: village.addressee(1),
      lens: Lens(@camera, size),
      poses: @poses,
      distances,
      seconds: now / 1000.0,
    }.paint(pen)
  }
}

// Clears the canvas and matches it to the screen's pixels. Returns its size in CSS pixels.
fn wipe(canvas: HTMLCanvasElement, pen: CanvasRenderingContext2D) -> Point {
  size = vec2(F64(canvas.client_width), F64(canvas.client_height))
  ratio = min(window.device_pixel_ratio, 2.0)
  (width, height) = ((size.x * ratio).to_int_clamped(), (size.y * ratio).to_int_clamped())
  if canvas.width != width { canvas.width = width }
  if canvas.height != height { canvas.height = height }
  pen.set_transform(ratio, 0, 0, ratio, 0, 0)
  pen.clear_rect(0, 0, size.x, size.y)
  size
}
