// A few soft notes, which the player can turn off.
import browser
import storage

live setting = storage.slot("sound", true)
pub live is_on = @setting.value

// A browser allows sound only after a click or a key press, so this is made for the first note.
var audio: AudioContext? = none

// These are semitones above middle C. Any of them sound well together.
const pentatonic = [0, 2, 4, 7, 9, 12, 14, 16, 14, 12, 9, 7, 4, 2]

pub fn toggle() { @setting.set(not @is_on) }

// A trail plays a scale up and down as it grows.
pub fn step(trail_size: Int) { play([pentatonic[trail_size % pentatonic.size]], 0.14) }

pub fn arrival() { play([19, 24], 0.5) }
pub fn fanfare() { play([12, 16, 19, 24, 19, 24, 28], 0.9) }

action play(notes: List<Int>, seconds: F64) {
  restart if running

  if not @is_on or not window.supports("AudioContext") { return }
  context = @audio else AudioContext()
  @audio = context
  await context.resume() catch _ { return }
  for i, note in notes {
    ring(context, note, context.current_time + 0.11 * F64(i), seconds)
  }
}

fn ring(context: AudioContext, note: Int, start: F64, seconds: F64) {
  tone = OscillatorNode(context, frequency: 261.63 * (F64(note) / 12.0).exp2(), type: :sine)
  volume = GainNode(context)
  volume.gain.set_value_at_time(0.001, start)
  volume.gain.exponential_ramp_to_value_at_time(0.1, start + 0.01)
  volume.gain.exponential_ramp_to_value_at_time(0.001, start + seconds)
  tone.connect(volume)
  volume.connect(context.destination)
  tone.start(start)
  tone.stop(start + seconds)
}
