// The real speaker. package.stet keeps the browser's audio to this file, so nothing can go round
// the mute button.
import browser
import ./sounds { Speaker }

// A browser allows sound only after a click or a key press, so this is made for the first stroke.
var audio: AudioContext? = none

pub data WebAudio {}

pub WebAudio is Speaker {
  fn play(self, from: F64, to: F64, loudness: F64, seconds: F64, delay: F64) {
    sound_tone(from, to, loudness, seconds, delay)
  }
}

fn sound_tone(from: F64, to: F64, loudness: F64, seconds: F64, delay: F64) {
  if @audio is none and window.supports("AudioContext") { @audio = AudioContext() }
  context = @audio else return
  start = context.current_time + delay
  (wave, volume) = (OscillatorNode(context, type: :sine), GainNode(context))
  wave.frequency.set_value_at_time(from, start)
  wave.frequency.exponential_ramp_to_value_at_time(to, start + seconds / 2.0)
  volume.gain.set_value_at_time(loudness, start)
  volume.gain.exponential_ramp_to_value_at_time(0.001, start + seconds)
  wave.connect(volume)
  volume.connect(context.destination)
  wave.start(start)
  wave.stop(start + seconds)
}
