// After the last stroke, the journey is wound back to the tee and shown again as one zoom.
import ./ball { strokes_per_hole }

// Both are in strokes a second.
const rewind_pace = 3.2
const playing_pace = 0.5

const seconds_before_rewind = 2.0
pub const end = F64(strokes_per_hole)

pub type Motion = lingering(seconds: F64) | rewinding | playing | paused
pub data Replay { progress: F64 = end, motion: Motion = :lingering(0.0) }

pub fn Replay.advance(edit self, seconds: F64) {
  match @motion {
    :lingering(so_far) if so_far < seconds_before_rewind => @motion = :lingering(so_far + seconds)
    :lingering(_) => @motion = :rewinding
    :rewinding => {
      @progress = max(@progress - rewind_pace * seconds, 0.0)
      if @progress == 0.0 { @motion = :playing }
    }
    :playing => {
      @progress = min(@progress + playing_pace * seconds, end)
      if @progress == end { @motion = :paused }
    }
    :paused => return
  }
}

pub fn Replay.play_or_pause(edit self) {
  @motion = if @motion != :paused {
    :paused
  } else if @progress < end {
    :playing
  } else {
    :rewinding
  }
}
