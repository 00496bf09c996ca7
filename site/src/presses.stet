// Keeps the second half of a double click or tap from landing on what the first half uncovered.
// Stet does some of this unasked, but not for a canvas, or once a parcel has been slow to make.
import browser
import vectors { vec2 }
import ./scene/pose { Point }

const pause = 500ms

// This is in pixels. A finger shifts between taps, but not as far as the next button's middle.
const same_spot = 40.0

var latest_click: MouseEvent? = none
var paused_spot: Point? = none

// Whether the latest press began at that spot. If so, all of it is dropped, however long it's held.
var is_stray = false

// These listeners hear each press before any handler on the page does.
pub fn watch() {
  window.on_pointerdown(event => press(event), capture: true)
  window.on_mousedown(event => if is_unwanted(event) { drop(event) }, capture: true)
  window.on_click(event => click(event), capture: true)
}

// Call this once a parcel has opened or a dialog has closed. It does nothing unless a click or a
// tap is still being handled, and so is the cause.
pub fn pause_here() {
  if @latest_click is some(cause) and cause.event_phase != cause.none { pause_at(spot_of(cause)) }
}

action pause_at(spot: Point) {
  restart if running

  @paused_spot = spot
  await sleep(pause)
  @paused_spot = none
}

fn press(event: MouseEvent) {
  @is_stray = is_paused(event)
  if @is_stray { event.stop_propagation() }
}

fn click(event: MouseEvent) {
  is_from_key = event.detail == 0
  if is_from_key { return }
  if is_unwanted(event) { drop(event) } else { @latest_click = event }
  @is_stray = false
}

// A busy page can hear a second finger come down before the first one's click has begun the pause.
fn is_unwanted(event: MouseEvent) -> Bool { @is_stray or is_paused(event) }

fn is_paused(event: MouseEvent) -> Bool {
  @paused_spot is some(spot) and (spot_of(event) - spot).length() <= same_spot
}

fn drop(event: MouseEvent) {
  event.stop_propagation()
  event.prevent_default()
}

fn spot_of(event: MouseEvent) -> Point { vec2(event.client_x, event.client_y) }
