// A few small sounds, all made from sine waves.
import browser
import storage

live muted = storage.slot("muted", false)
pub live is_muted = @muted.value

// A browser allows sound only after a click or a key press, so this is made for the first note.
var audio: AudioContext? = none

pub fn toggle() { @muted.set(not @is_muted) }

pub fn clink() {
  play(2100.0, 1900.0, 0.07)
  play(320.0, 160.0, 0.09)
}

pub fn thud() { play(150.0, 90.0, 0.16) }

pub fn drip() {
  pitch = 450.0 + F64(Random.below(500))
  play(pitch, pitch * 2.0, 0.07, loudness: 0.035)
}

pub fn chime() {
  for i, pitch in [523.0, 659.0, 784.0, 1047.0] { play(pitch, pitch, 0.7, delay: F64(i) * 0.09) }
}

fn play(first_pitch: F64, last_pitch: F64, seconds: F64, delay: F64 = 0.0, loudness: F64 = 0.1) {
  if @is_muted { return }
  if @audio is none and window.supports("AudioContext") { @audio = AudioContext() }
  context = @audio else return
  start = context.current_time + delay
  (tone, volume) = (OscillatorNode(context), GainNode(context))
  tone.frequency.set_value_at_time(first_pitch, start)
  tone.frequency.exponential_ramp_to_value_at_time(last_pitch, start + seconds)
  volume.gain.set_value_at_time(loudness, start)
  volume.gain.exponential_ramp_to_value_at_time(0.001, start + seconds)
  tone.connect(volume)
  volume.connect(context.destination)
  tone.start(start)
  tone.stop(start + seconds)
}
