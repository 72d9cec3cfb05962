// The game's sounds. Each ball has its own note, and they rise as it shrinks.
import storage
import ./ball { Stage }
import ./round { Round }
import ./timeline { Pose }

// In hertz, up a pentatonic scale.
const notes = [131.0, 165.0, 196.0, 262.0, 330.0, 392.0, 523.0, 659.0, 784.0]

live muted = storage.slot("muted", false)
pub live is_muted = @muted.value

pub fn toggle() { @muted.set(not @muted.value) }

pub fn knock(stage: Stage, force: F64) {
  tone(notes[stage] * 2.0, notes[stage], 0.05 + 0.3 * force, 0.16)
}

fn halve(stage: Stage) { tone(notes[stage], notes[stage] * 2.0, 0.14, 0.6) }

// Sounds the bank or the halving that comes between two frames.
pub fn accompany(played: Round, before: Pose, after: Pose) {
  rolled = played.rolls.get(before.stage) else return
  if rolled.banks.first_where(bank => before.seconds <= bank.seconds < after.seconds)
      is some(bank) {
    knock(before.stage, bank.force)
  }

  if before.halving == 0.0 and after.halving > 0.0 { halve(before.stage) }
}

pub fn fanfare() {
  for i, note in notes[3..] {
    tone(note * 2.0, note * 2.0, 0.12, 0.9, delay: 0.09 * F64(i))
  }
}

fn tone(from: F64, to: F64, loudness: F64, seconds: F64, delay: F64 = 0.0) {
  claim if old @is_muted { Speaker.play never called }

  if not @is_muted { Speaker.play(from, to, loudness, seconds, delay) }
}

// It's a port so that a test can listen.
pub port Speaker {
  play(from: F64, to: F64, loudness: F64, seconds: F64, delay: F64)
}
