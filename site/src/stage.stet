// The canvas that the parcel is shown on.
import browser
import vectors { vec2 }
import extra/gestures
import ./hand
import ./motion
import ./play
import ./scene/pose { Point }

// For someone who prefers reduced motion, a frame counts as this many seconds, so that each
// movement is over at once.
const time_to_settle = 10.0

// A tap has been dealt with by the time that its touch ends. Unless that's prevented, the browser
// goes on to click whatever is then at the spot, and solving a parcel can put a button there.
pub view Stage() {
  <canvas
    role="img"
    aria-label="The parcel, with {play.home_count} of {play.board.trails.size} snails on their stamps"
    on.mount={await animate(element)}
    on.pointerdown={hand.press(event)}
    on.pointermove={hand.move(event)}
    on.pointerup={hand.lift(event)}
    on.pointercancel={hand.cancel(event)}
    on.touchend={event.prevent_default()}
    on.contextmenu={event.prevent_default()}
    on.wheel.prevent={motion.zoom_by(gestures.wheel(event, always_zooms: true).scale)}
  ></canvas>
}

fn animate(canvas: HTMLCanvasElement) {
  pen = canvas.get_context("2d") else return
  var last_frame = await Window.next_frame()
  loop {
    now = await Window.next_frame()
    size = wipe(canvas, pen)
    is_calm = Window.matches_media("(prefers-reduced-motion: reduce)")

    // A hidden tab gets no frames, so a long gap counts as a short one.
    seconds = if is_calm { time_to_settle } else { min(now - last_frame, 250.0) / 1000.0 }
    motion.advance(seconds, size, hand.is_snail_held)
    motion.paint(pen, size, if is_calm { 0.0 } else { now / 1000.0 })
    last_frame = now
  }
}

// Clears the canvas and matches it to the screen's pixels. Returns its size in CSS pixels.
fn wipe(canvas: HTMLCanvasElement, pen: CanvasRenderingContext2D) -> Point {
  size = vec2(F64(canvas.client_width), F64(canvas.client_height))
  ratio = min(window.device_pixel_ratio, 2.0)
  (width, height) = ((size.x * ratio).to_int_clamped(), (size.y * ratio).to_int_clamped())
  if canvas.width != width { canvas.width = width }
  if canvas.height != height { canvas.height = height }
  pen.set_transform(ratio, 0, 0, ratio, 0, 0)
  pen.clear_rect(0, 0, size.x, size.y)
  size
}
