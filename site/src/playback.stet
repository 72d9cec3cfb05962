// The clock that shows a round: each stroke after it's struck, and then the replay.
import ./ball { Stage }
import ./replay { Replay }
import ./round { Round }
import ./sounds
import ./timeline { pose_at }

// How far play has got along the round's timeline.
pub var shown_to = 0.0

// It begins once the eighth stroke has been shown.
pub var replay: Replay? = none

pub live progress = @replay?.progress else @shown_to

// Shows the ball at rest after this many strokes.
pub fn skip_to(stage: Stage) {
  @shown_to = F64(stage)
  @replay = none
}

pub fn replay_from_tee() {
  @shown_to = replay.end
  @replay = Replay { progress: 0.0, motion: if is_calm() { :paused } else { :playing } }
}

pub fn play_or_pause() {
  if edit @replay is some(running) { running.play_or_pause() }
}

pub fn scrub_to(moment: F64) {
  if @replay is not none { @replay = Replay { progress: moment, motion: :paused } }
}

// Moves the clock on by one frame.
pub fn advance(played: Round, seconds: F64) {
  before = pose_at(played, @shown_to)
  @shown_to = timeline.progress_after(played, @shown_to, seconds)
  sounds.accompany(played, before, pose_at(played, @shown_to))
  if @shown_to == replay.end and @replay is none { finish(played) }
  if edit @replay is some(running) { running.advance(seconds) }
}

fn finish(played: Round) {
  if played.is_holed() { sounds.fanfare() }
  @replay = if is_calm() { Replay { motion: :paused } } else { Replay {} }
}

// Someone who has asked for less motion starts a replay for themselves.
fn is_calm() -> Bool { Window.matches_media("(prefers-reduced-motion: reduce)") }
