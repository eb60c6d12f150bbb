// A music box that plays one note of a lullaby for each of his steps, and the noises of the site.
import browser
import storage
import ./rules/cues { Cue }

live muted = storage.slot("muted", false)
pub live is_muted = @muted.value
pub fn toggle() { @muted.set(not @is_muted) }

// "Twinkle, Twinkle, Little Star", in semitones above C. Each line of it ends with a rest.
const lullaby: List<Int?> = [
  0, 0, 7, 7, 9, 9, 7, none, 5, 5, 4, 4, 2, 2, 0, none,
  7, 7, 5, 5, 4, 4, 2, none, 7, 7, 5, 5, 4, 4, 2, none,
]

var audio: AudioContext? = none

// A browser allows sound only after a click or a key press, so call this from a handler.
pub fn wake() {
  if @audio is none and window.supports("AudioContext") { @audio = AudioContext() }
}

pub fn play(cue: Cue) {
  if @is_muted { return }
  match cue {
    :footfall(step) => if lullaby[step % lullaby.size] is some(note) { ring(pitch(note), 1.2) }
    :clank => for frequency in [113.0, 291.0, 487.0] { ring(frequency, 0.35) }
    :bounce => ring(90.0, 0.6, bend: 2.5)
    :goodnight => for beat, note in [0, 4, 7, 12] {
      ring(pitch(note), 2.0, delay: F64(beat) * 0.16)
    }
    :alarm => for beat in 0..14 { ring(1760.0, 0.1, delay: F64(beat) * 0.07) }
  }
}

fn pitch(semitones: Int) -> F64 { 523.25 * (F64(semitones) / 12.0).exp2() }

// Plays a tone that dies away over `length` seconds, while its frequency is multiplied by `bend`.
fn ring(frequency: F64, length: F64, delay: F64 = 0.0, bend: F64 = 1.0) {
  context = @audio else return
  start = context.current_time + delay
  tone = OscillatorNode(context, frequency: frequency, type: :triangle)
  tone.frequency.exponential_ramp_to_value_at_time(frequency * bend, start + length)
  volume = GainNode(context)
  volume.gain.set_value_at_time(0.08, start)
  volume.gain.exponential_ramp_to_value_at_time(0.001, start + length)
  tone.connect(volume)
  volume.connect(context.destination)
  tone.start(start)
  tone.stop(start + length)
}
