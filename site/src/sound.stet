// The street's few sounds, which are all made on the spot.
import browser
import random
import storage

live saved_muting = storage.slot("is-muted", false)
pub live is_muted = @saved_muting.value

// A browser allows sound only after a click or a key press, so this is made for the first one.
var audio: AudioContext? = none

pub fn toggle() { @saved_muting.set(not @is_muted) }

fn speaker() -> AudioContext? {
  if @is_muted or not window.supports("AudioContext") { return none }
  if @audio is none { @audio = AudioContext() }
  @audio
}

// Two blasts of a taxi's horn.
pub fn horn() {
  for delay in [0.0, 0.16] {
    for frequency in [349.0, 440.0] { tone(frequency, :sawtooth, delay, 0.16, 0.035) }
  }
}

pub fn right() {
  for i, frequency in [523.25, 659.25, 987.77] {
    tone(frequency, :triangle, F64(i) * 0.08, 0.7, 0.14)
  }
}

pub fn wrong() {
  for i, frequency in [164.8, 123.5] { tone(frequency, :triangle, F64(i) * 0.14, 0.45, 0.22) }
}

fn tone(frequency: F64, shape: OscillatorType, delay: F64, seconds: F64, loudness: F64) {
  context = speaker() else return
  start = context.current_time + delay
  oscillator = OscillatorNode(context, frequency: frequency, type: shape)
  oscillator.connect(fading(context, start, seconds, loudness))
  oscillator.start(start)
  oscillator.stop(start + seconds)
}

// A burst of noise that grows duller as the spray falls.
pub fn splash() {
  context = speaker() else return
  start = context.current_time
  filter = BiquadFilterNode(context, type: :lowpass)
  filter.frequency.set_value_at_time(5200, start)
  filter.frequency.exponential_ramp_to_value_at_time(400, start + 1.0)
  filter.connect(fading(context, start, 1.2, 0.22))
  source = AudioBufferSourceNode(context, buffer: noise(context, 1.2))
  source.connect(filter)
  source.start(start)
}

fn noise(context: AudioContext, seconds: F64) -> AudioBuffer {
  var rng = random.new(1)
  length = (context.sample_rate * seconds).to_int_clamped(1, 1_000_000)
  buffer = context.create_buffer(1, length, context.sample_rate)
  buffer.copy_to_channel(List.filled_by(length, _ => F32(2.0 * rng.float() - 1.0)), 0)
  buffer
}

// A way to the speakers that opens quickly, and then dies away.
fn fading(context: AudioContext, start: F64, seconds: F64, loudness: F64) -> GainNode {
  volume = GainNode(context, gain: 0)
  volume.gain.set_value_at_time(0.001, start)
  volume.gain.exponential_ramp_to_value_at_time(loudness, start + 0.02)
  volume.gain.exponential_ramp_to_value_at_time(0.001, start + seconds)
  volume.connect(context.destination)
  volume
}
