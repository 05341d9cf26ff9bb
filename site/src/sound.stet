// The chink of a china lid, which is made up as it's played.
import browser
import storage

pub type Sound = rattle | clunk | chime

// Each sound is a few notes, given in hertz, and the seconds from one to the next.
table notes_of(sound: Sound) -> (List<F64>, F64) {
  :rattle => ([2350.0, 2900.0, 2500.0, 3100.0], 0.055)
  :clunk  => ([220.0, 165.0], 0.09)
  :chime  => ([784.0, 988.0, 1175.0, 1568.0], 0.12)
}

live muted = storage.slot("teapot-rebus-muted", false)
pub live is_on = not @muted.value

// A browser allows sound only after a click or a key press, so this is made for the first one.
var audio: AudioContext? = none

pub fn toggle() { @muted.set(@is_on) }

pub fn play(sound: Sound) {
  if not @is_on { return }
  if @audio is none and window.supports("AudioContext") { @audio = AudioContext() }
  context = @audio else return

  (notes, gap) = notes_of(sound)
  for i, frequency in notes {
    ring(context, frequency, context.current_time + F64(i) * gap, 3.0 * gap)
  }
}

fn ring(context: AudioContext, frequency: F64, start: F64, seconds: F64) {
  tone = OscillatorNode(context, frequency: frequency, type: :triangle)
  volume = GainNode(context)
  volume.gain.set_value_at_time(0.07, start)
  volume.gain.exponential_ramp_to_value_at_time(0.001, start + seconds)
  tone.connect(volume)
  volume.connect(context.destination)
  tone.start(start)
  tone.stop(start + seconds)
}
