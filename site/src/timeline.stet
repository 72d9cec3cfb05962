// A round as it's shown. Progress runs from 0 on the tee to 8 at the end, and in each whole step of
// it the ball first rolls and then halves. Play and the replay differ only in their pace and
// camera.
import ./ball { Stage, radius_at }
import ./course { cup_radius, putting_stage }
import ./geometry { Disc, Vector, vector }
import ./projection { Lens, radius_at_zoom }
import ./round { Round }

const rolling_share = 0.75
const halving_seconds = 0.6

// The gold ring swells and shrinks about this size, in the ball's radii. Its line is in pixels.
pub const ring_radii = 1.15
pub const ring_swell = 0.04
pub const ring_line = 2.5

// `seconds` is how long the ball has been rolling, and `halving` goes from 0 to 1 once it stops.
pub data Pose { stage: Stage, position: Vector, seconds: F64 = 0.0, halving: F64 = 0.0 }

pub fn pose_at(played: Round, progress: F64) -> Pose {
  stage = progress.floor().to_int_clamped(0, played.stage())
  rolled = played.rolls.get(stage) else return Pose { stage, position: played.position.vector() }
  step = max(progress - F64(stage), 0.0)
  seconds = rolled.duration() * step / rolling_share
  halving = max(step - rolling_share, 0.0) / (1.0 - rolling_share)
  Pose { stage, position: rolled.position_at(seconds), seconds, halving }
}

pub fn Pose.radius(self) -> F64 {
  radius_at_zoom(F64(@stage) + @halving * @halving * (3.0 - 2.0 * @halving))
}

pub fn Pose.ball_on(self, lens: Lens) -> Disc {
  Disc { center: lens.to_screen(@position), radius: @radius() * lens.scale() }
}

// What a stroke is aimed at: the gold ring at its widest, or for the putt, the whirlpool.
pub fn target_on(lens: Lens, played: Round, stage: Stage) -> Disc {
  if stage >= putting_stage {
    flag = played.course.flag().vector()
    return Disc { center: lens.to_screen(flag), radius: F64(cup_radius) * lens.scale() }
  }

  widest = F64(radius_at(stage)) * lens.scale() * (ring_radii + ring_swell) + ring_line / 2.0
  Disc { center: lens.to_screen(played.course.legs[stage].mark.vector()), radius: widest }
}

// How far the ball has turned since the tee, in radians to the east and to the south.
pub fn turn_at(played: Round, pose: Pose) -> Vector {
  var turn = vector(0.0, 0.0)
  for stage, rolled in played.rolls {
    if stage > pose.stage { break }
    end = if stage == pose.stage { pose.position } else { rolled.track.end().vector() }
    turn += (end - rolled.track.start().vector()) / F64(2 * rolled.track.radius)
  }

  turn
}

// The progress after some more seconds of play, which stops once the latest stroke has been shown.
pub fn progress_after(played: Round, progress: F64, seconds: F64) -> F64 {
  pose = pose_at(played, progress)
  rolled = played.rolls.get(pose.stage) else return F64(played.stage())
  stopped = F64(pose.stage) + rolling_share
  if progress < stopped {
    return min(progress + rolling_share * seconds / max(rolled.duration(), 0.01), stopped)
  }

  min(progress + (1.0 - rolling_share) * seconds / halving_seconds, F64(pose.stage + 1))
}
