// A few soft sounds, which are made on the spot.
import browser
import storage

live mute = storage.slot("cats-cleaning-log-muted", false)
pub live is_on = not @mute.value

// A browser allows sound only after a click or a key press, so this is made for the first note.
var audio: AudioContext? = none

pub fn toggle() { @mute.set(@is_on) }

pub fn bump() { play(from: 170.0, to: 70.0, seconds: 0.14) }

pub fn uncover() { play(from: 520.0, to: 780.0, seconds: 0.16) }

pub fn fanfare() {
  for index, pitch in [523.25, 659.25, 783.99, 1046.5] {
    play(from: pitch, to: pitch, seconds: 0.6, delay: 0.11 * F64(index))
  }
}

// Plays a note that slides from one pitch to another as it fades.
fn play(from: F64, to: F64, seconds: F64, delay: F64 = 0.0) {
  if not @is_on { return }
  if @audio is none and window.supports("AudioContext") { @audio = AudioContext() }
  context = @audio else return
  start = context.current_time + delay
  tone = OscillatorNode(context, type: :triangle)
  tone.frequency.set_value_at_time(from, start)
  tone.frequency.exponential_ramp_to_value_at_time(to, start + seconds)
  volume = GainNode(context)
  volume.gain.set_value_at_time(0.14, start)
  volume.gain.exponential_ramp_to_value_at_time(0.001, start + seconds)
  tone.connect(volume)
  volume.connect(context.destination)
  tone.start(start)
  tone.stop(start + seconds)
}
