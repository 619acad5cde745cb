// Every sound is made on the spot, from a few oscillators.
import browser
import ./rules/keys { Key, Keys }
import ./rules/music { frequency }
import ./rules/trip { Event }
import ./saved

// Everything goes through a compressor, since a crash sounds a dozen notes at once.
data Speaker { context: AudioContext, input: DynamicsCompressorNode }

var speaker: Speaker? = none

// A browser allows sound only after a click or a key press, so this has to be called from one.
pub fn wake() {
  if @speaker is not none or not window.supports("AudioContext") { return }
  context = AudioContext()
  input = DynamicsCompressorNode(context)
  input.connect(context.destination)
  @speaker = Speaker { context, input }
}

// A broken key only goes clunk.
pub fn strike(key: Key, keys: Keys) {
  if keys.works(key) { ring(frequency(key)) } else { tone(:square, 110.0, 45.0, 0.07, 0.06) }
}

pub fn play(event: Event) {
  match event {
    :pulled => tone(:sine, 300.0, 620.0, 0.09, 0.1)
    :fed => tone(:triangle, 420.0, 140.0, 0.09, 0.25)
    :set_off | :saved => tone(:sine, 500.0, 1300.0, 0.35, 0.1)
    :crashed(_) | :hit_door(_) => tone(:sawtooth, 130.0, 28.0, 0.7, 0.3)
    :key_broke(key) => ring(frequency(key))
    :snagged(_) => tone(:square, 240.0, 170.0, 0.25, 0.1)
    :cat_jumped | :shooed(:cat(_)) => tone(:sawtooth, 950.0, 520.0, 0.6, 0.06)
    :shooed(:door(_)) => tone(:triangle, 160.0, 50.0, 0.18, 0.45)
    :arrived => for pitch in [523.25, 659.25, 783.99] { tone(:sine, pitch, pitch, 1.6, 0.12) }
  }
}

// A string's higher partials are quieter, and die away sooner.
fn ring(pitch: F64) {
  for partial in [1.0, 2.0, 3.0, 4.0] {
    tone(:sine, pitch * partial, pitch * partial, 1.3 / partial.sqrt(), 0.12 / partial.pow(1.4))
  }
}

// Plays a note that slides from one pitch to another as it fades.
fn tone(wave: OscillatorType, from: F64, to: F64, seconds: F64, loudness: F64) {
  output = @speaker else return
  if saved.is_muted { return }
  now = output.context.current_time
  source = OscillatorNode(output.context, type: wave)
  source.frequency.set_value_at_time(from, now)
  source.frequency.exponential_ramp_to_value_at_time(to, now + seconds)
  volume = GainNode(output.context)
  volume.gain.set_value_at_time(0.0, now)
  volume.gain.linear_ramp_to_value_at_time(loudness, now + 0.005)
  volume.gain.exponential_ramp_to_value_at_time(0.001, now + seconds)
  source.connect(volume)
  volume.connect(output.input)
  source.start(now)
  source.stop(now + seconds)
}
