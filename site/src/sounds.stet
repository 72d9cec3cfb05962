// The game's sounds. Each ball has its own note, and they rise as it shrinks.
import browser
import storage
import ./ball { Stage }

// In hertz, up a pentatonic scale.
const notes = [131.0, 165.0, 196.0, 262.0, 330.0, 392.0, 523.0, 659.0, 784.0]

live muted = storage.slot("muted", false)
pub live is_muted = @muted.value

// A browser allows sound only after a click or a key press, so this is made for the first stroke.
var audio: AudioContext? = none

pub fn toggle() { @muted.set(not @muted.value) }

pub fn knock(stage: Stage, force: F64) {
  tone(notes[stage] * 2.0, notes[stage], 0.05 + 0.3 * force, 0.16)
}

pub fn halve(stage: Stage) { tone(notes[stage], notes[stage] * 2.0, 0.14, 0.6) }

pub fn fanfare() {
  for i, note in notes[3..] {
    tone(note * 2.0, note * 2.0, 0.12, 0.9, delay: 0.09 * F64(i))
  }
}

fn tone(from: F64, to: F64, loudness: F64, seconds: F64, delay: F64 = 0.0) {
  claim if old @is_muted { sound_tone never called }

  if not @is_muted { sound_tone(from, to, loudness, seconds, delay) }
}

fn sound_tone(from: F64, to: F64, loudness: F64, seconds: F64, delay: F64) {
  if @audio is none and window.supports("AudioContext") { @audio = AudioContext() }
  context = @audio else return
  start = context.current_time + delay
  (wave, volume) = (OscillatorNode(context, type: :sine), GainNode(context))
  wave.frequency.set_value_at_time(from, start)
  wave.frequency.exponential_ramp_to_value_at_time(to, start + seconds / 2.0)
  volume.gain.set_value_at_time(loudness, start)
  volume.gain.exponential_ramp_to_value_at_time(0.001, start + seconds)
  wave.connect(volume)
  volume.connect(context.destination)
  wave.start(start)
  wave.stop(start + seconds)
}
