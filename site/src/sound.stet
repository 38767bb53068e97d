// The railway's noises, which are all made from plain tones.
import browser
import storage

// A falling pentatonic scale in hertz, so that any word sounds like a tune going downhill.
const scale = [880.0, 784.0, 659.3, 587.3, 523.3, 440.0, 392.0, 329.6]

live setting = storage.slot("sound", true)
pub live is_on = @setting.value

// A browser allows sound only after a click or a key press, so this is made for the first tone.
var audio: AudioContext? = none

pub fn toggle() { @setting.set(not @is_on) }

pub fn hammer_in(letters: Int) {
  for i, pitch in scale.first_items(letters) { tone(pitch, F64(i) * 0.055, 0.25) }
}

pub fn thud() { tone(130.0, 0.0, 0.3) }

pub fn whistle() {
  for pitch in [587.3, 698.5, 880.0] {
    tone(pitch, 0.0, 0.3)
    tone(pitch, 0.25, 1.1)
  }
}

pub fn station_bell() {
  for i, pitch in [523.3, 659.3, 784.0, 1046.5] { tone(pitch, F64(i) * 0.12, 0.9) }
}

fn tone(pitch: F64, delay: F64, seconds: F64) {
  if not @is_on { return }
  if @audio is none and window.supports("AudioContext") { @audio = AudioContext() }
  context = @audio else return
  start = context.current_time + delay
  volume = GainNode(context, gain: 0.0)
  volume.gain.set_value_at_time(0.0, start)
  volume.gain.linear_ramp_to_value_at_time(0.07, start + 0.015)
  volume.gain.exponential_ramp_to_value_at_time(0.001, start + seconds)
  volume.connect(context.destination)

  wave = OscillatorNode(context, frequency: pitch, type: :triangle)
  wave.connect(volume)
  wave.start(start)
  wave.stop(start + seconds)
}
