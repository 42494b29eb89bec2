// The circus band, which is a few oscillators.
import browser
import storage

live muted = storage.slot("muted", false)

pub live is_muted = @muted.value

// A browser allows sound only after a click or a key press, so this is made for the first note.
var audio: AudioContext? = none

pub fn toggle_mute() { @muted.set(not @is_muted) }

pub fn drum_roll() {
  for beat in 0..19 { note(-26 + beat % 2, F64(beat) * 0.05, 0.06) }

  note(-12, 1.0, 0.3)
}

pub fn boing() { phrase([7, 14], 0.06) }

pub fn fanfare() { phrase([-5, 0, 4, 7, 4, 7, 12], 0.11) }

pub fn sad_trombone() { phrase([-10, -11, -12, -13], 0.28) }

// The last note is held.
fn phrase(pitches: [Int], beat: F64) {
  for at, pitch in pitches {
    note(pitch, F64(at) * beat, if at == pitches.size - 1 { 4.0 * beat } else { 1.5 * beat })
  }
}

// The pitch is in semitones from the C above middle C, and the times are in seconds.
fn note(pitch: Int, delay: F64, length: F64) {
  if @is_muted { return }
  if @audio is none and window.supports("AudioContext") { @audio = AudioContext() }
  context = @audio else return
  start = context.current_time + delay
  tone = OscillatorNode(context, frequency: 523.25 * 2.0.pow(F64(pitch) / 12.0), type: :triangle)
  volume = GainNode(context)
  volume.gain.set_value_at_time(0.16, start)
  volume.gain.exponential_ramp_to_value_at_time(0.005, start + length)
  tone.connect(volume)
  volume.connect(context.destination)
  tone.start(start)
  tone.stop(start + length)
}
