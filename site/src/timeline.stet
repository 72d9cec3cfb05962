// A round as it's shown. Progress runs from 0 on the tee to 8 at the end, and in each whole step of
// it the ball first rolls and then halves. Play and the replay differ only in their pace and
// camera.
import ./ball { Stage, radius_at, strokes_per_hole }
import ./camera { Camera, Lens, is_sideways_phone, radius_at_zoom }
import ./course { cup_radius, putting_stage }
import ./geometry { Disc, Vector, vector }
import ./round { Round }

const rolling_share = 0.75
const halving_seconds = 0.6

// The ball stays within this share of the screen's size from its middle.
const framing_slack = 0.24

// The gold ring swells and shrinks about this size, in the ball's radii. Its line is in pixels.
pub const ring_radii = 1.15
pub const ring_swell = 0.04
pub const ring_line = 2.5

// `seconds` is how long the ball has been rolling, and `halving` goes from 0 to 1 once it stops.
pub data Pose { stage: Stage, position: Vector, seconds: F64 = 0.0, halving: F64 = 0.0 }

pub fn pose_at(played: Round, progress: F64) -> Pose {
  stage = progress.floor().to_int_clamped(0, played.stage())
  rolled = played.rolls.get(stage) else return Pose { stage, position: played.position.vector() }
  step = max(progress - F64(stage), 0.0)
  seconds = rolled.duration() * step / rolling_share
  halving = max(step - rolling_share, 0.0) / (1.0 - rolling_share)
  Pose { stage, position: rolled.position_at(seconds), seconds, halving }
}

pub fn Pose.radius(self) -> F64 {
  radius_at_zoom(F64(@stage) + @halving * @halving * (3.0 - 2.0 * @halving))
}

pub fn Pose.ball_on(self, lens: Lens) -> Disc {
  Disc { center: lens.to_screen(@position), radius: @radius() * lens.scale() }
}

// What a stroke is aimed at: the gold ring at its widest, or for the putt, the whirlpool.
pub fn target_on(lens: Lens, played: Round, stage: Stage) -> Disc {
  if stage >= putting_stage {
    flag = played.course.flag().vector()
    return Disc { center: lens.to_screen(flag), radius: F64(cup_radius) * lens.scale() }
  }

  widest = F64(radius_at(stage)) * lens.scale() * (ring_radii + ring_swell) + ring_line / 2.0
  Disc { center: lens.to_screen(played.course.legs[stage].mark.vector()), radius: widest }
}

// How far the ball has turned since the tee, in radians to the east and to the south.
pub fn turn_at(played: Round, pose: Pose) -> Vector {
  var turn = vector(0.0, 0.0)
  for stage, rolled in played.rolls {
    if stage > pose.stage { break }
    end = if stage == pose.stage { pose.position } else { rolled.track.end().vector() }
    turn += (end - rolled.track.start().vector()) / F64(2 * rolled.track.radius)
  }

  turn
}

// The progress after some more seconds of play, which stops once the latest stroke has been shown.
pub fn progress_after(played: Round, progress: F64, seconds: F64) -> F64 {
  pose = pose_at(played, progress)
  rolled = played.rolls.get(pose.stage) else return F64(played.stage())
  stopped = F64(pose.stage) + rolling_share
  if progress < stopped {
    return min(progress + rolling_share * seconds / max(rolled.duration(), 0.01), stopped)
  }

  min(progress + (1.0 - rolling_share) * seconds / halving_seconds, F64(pose.stage + 1))
}

// Shows the ball at its usual size, with as much of the way ahead as there's room for.
pub fn framing(played: Round, pose: Pose, screen: Vector) -> Camera {
  leg = played.course.legs.get(pose.stage)
    else return replay_camera(played, F64(strokes_per_hole), screen)
  on_ball = Camera { center: pose.position, zoom: F64(pose.stage) }
  slack = screen * (framing_slack / Lens { camera: on_ball, size: screen }.scale())
  (mark, flag) = (leg.mark.vector() - pose.position, played.course.flag().vector() - pose.position)
  shift = vector(
    middle_of(mark.x, flag.x).clamp(-slack.x, slack.x),
    middle_of(mark.y, flag.y).clamp(-slack.y, slack.y),
  )
  ahead = Camera { ..on_ball, center: pose.position + shift }
  usual = Lens { camera: ahead, size: screen }.clear_of_panels(pose.position, pose.radius())

  // A ball that's rolling needs its slack, since the camera lags behind it.
  if not is_sideways_phone(screen) or pose.seconds > 0.0 { return usual }
  lens = Lens { camera: usual, size: screen }
  lens.showing_both(pose.ball_on(lens), target_on(lens, played, pose.stage)) else usual
}

// The middle of the span that holds 0, a and b.
fn middle_of(a: F64, b: F64) -> F64 { (min(min(a, b), 0.0) + max(max(a, b), 0.0)) / 2.0 }

// The replay zooms at a steady rate. It looks at an average of where the ball is over a stroke or
// so, which smooths out the banks.
pub fn replay_camera(played: Round, progress: F64, screen: Vector) -> Camera {
  var total = vector(0.0, 0.0), weights = 0.0
  for step in -11..=11 {
    weight = F64(12 - step.abs())
    total += pose_at(played, progress + 0.1 + F64(step) * 0.06).position * weight
    weights += weight
  }

  (smooth, pose) = (Camera { center: total / weights, zoom: progress }, pose_at(played, progress))
  Lens { camera: smooth, size: screen }.clear_of_panels(pose.position, pose.radius())
}
