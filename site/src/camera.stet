// Where the camera goes: as a hole opens, in play, for a look at the flag and in the replay.
import ./architect
import ./ball { strokes_per_hole }
import ./course { Hole, putting_stage }
import ./game
import ./geometry { Disc, Vector, vector }
import ./layout { bar, is_sideways_phone, panel_heights }
import ./playback
import ./projection { Camera, Lens }
import ./replay
import ./round { Round }
import ./timeline { Pose, pose_at, target_on }

// A hole opens with a swoop from this far out.
const arrival_zoom = -3.0

// How quickly the camera closes on its goal, and the most doublings that it zooms by in a second.
const chase_rate = 3.2
const max_zoom_rate = 3.5

// The ball stays within this share of the screen's size from its middle.
const framing_slack = 0.24

// What has to be in view keeps this many pixels from the bars and the sides, if there's room.
const breathing_room = 8.0

pub var lens_now = Lens {
  camera: Camera { center: vector(0.0, 0.0), zoom: 0.0 },
  size: vector(1.0, 1.0),
}

pub fn arrive_at(hole: Hole) {
  @lens_now.camera = Camera {
    center: vector(F64(architect.west_end(hole)), 0.0),
    zoom: arrival_zoom,
  }
}

// Moves the camera on by one frame. It chases its goal until the replay takes it over.
pub fn advance(seconds: F64, screen: Vector) {
  @lens_now.size = screen
  played = game.shown else return
  if playback.replay?.motion is none | some(:lingering(_)) {
    @lens_now.camera = chasing(@lens_now.camera, goal_in(played), seconds)
  } else {
    @lens_now.camera = in_replay(played, playback.progress, screen)
  }
}

// The view as it will be shortly, so that the coast there can be painted in time.
pub fn lens_ahead() -> Lens {
  played = game.shown else return @lens_now
  ahead = if game.is_scouting {
    goal_in(played)
  } else if playback.replay is not none {
    in_replay(played, min(playback.progress + 0.5, replay.end), @lens_now.size)
  } else {
    framing(played, pose_at(played, F64(played.stage())), @lens_now.size)
  }

  Lens { ..@lens_now, camera: ahead }
}

fn goal_in(played: Round) -> Camera {
  if game.is_scouting {
    return Camera { center: played.course.flag().vector(), zoom: F64(putting_stage) }
  }

  framing(played, pose_at(played, playback.progress), @lens_now.size)
}

// Shows the ball at its usual size, with as much of the way ahead as there's room for.
pub fn framing(played: Round, pose: Pose, screen: Vector) -> Camera {
  leg = played.course.legs.get(pose.stage)
    else return in_replay(played, F64(strokes_per_hole), screen)
  on_ball = Camera { center: pose.position, zoom: F64(pose.stage) }
  slack = screen * (framing_slack / Lens { camera: on_ball, size: screen }.scale())
  (mark, flag) = (leg.mark.vector() - pose.position, played.course.flag().vector() - pose.position)
  shift = vector(
    middle_of(mark.x, flag.x).clamp(-slack.x, slack.x),
    middle_of(mark.y, flag.y).clamp(-slack.y, slack.y),
  )
  ahead = Camera { ..on_ball, center: pose.position + shift }
  usual = clear_of_panels(Lens { camera: ahead, size: screen }, pose.position, pose.radius())

  // A ball that's rolling needs its slack, since the camera lags behind it.
  if not is_sideways_phone(screen) or pose.seconds > 0.0 { return usual }
  lens = Lens { camera: usual, size: screen }
  showing_both(lens, pose.ball_on(lens), target_on(lens, played, pose.stage)) else usual
}

// The middle of the span that holds 0, a and b.
fn middle_of(a: F64, b: F64) -> F64 { (min(min(a, b), 0.0) + max(max(a, b), 0.0)) / 2.0 }

// The replay zooms at a steady rate. It looks at an average of where the ball is over a stroke or
// so, which smooths out the banks.
pub fn in_replay(played: Round, progress: F64, screen: Vector) -> Camera {
  var total = vector(0.0, 0.0), weights = 0.0
  for step in -11..=11 {
    weight = F64(12 - step.abs())
    total += pose_at(played, progress + 0.1 + F64(step) * 0.06).position * weight
    weights += weight
  }

  (smooth, pose) = (Camera { center: total / weights, zoom: progress }, pose_at(played, progress))
  clear_of_panels(Lens { camera: smooth, size: screen }, pose.position, pose.radius())
}

// The center and the width close the same share of their gaps, so one spot stays still on the
// screen all through a zoom, and a distant goal never swings out of view.
fn chasing(from: Camera, goal: Camera, seconds: F64) -> Camera {
  ease = 1.0 - (-chase_rate * seconds).exp()
  gap = goal.zoom - from.zoom
  step = (gap * ease).clamp(-max_zoom_rate * seconds, max_zoom_rate * seconds)
  share = if gap.abs() < 1e-6 { ease } else { (1.0 - (-step).exp2()) / (1.0 - (-gap).exp2()) }
  Camera { center: from.center.mix(goal.center, share), zoom: from.zoom + step }
}

// Moves the camera north or south, if it must, to show a ball between the panels.
fn clear_of_panels(lens: Lens, ball: Vector, radius: F64) -> Camera {
  (top_panels, dock) = panel_heights(lens.size)
  middle = (top_panels + lens.size.y - dock) / 2.0
  leeway = max(middle - top_panels - radius * lens.scale(), 0.0)
  off_middle = lens.to_screen(ball).y - middle
  excess = off_middle - off_middle.clamp(-leeway, leeway)
  Camera { ..lens.camera, center: lens.camera.center + vector(0.0, excess / lens.scale()) }
}

// Moves the camera as little as it can to show two discs between a sideways phone's bars. Gives
// none if they can't both fit.
fn showing_both(lens: Lens, one: Disc, other: Disc) -> Camera? {
  (least, most) =
    (one.north_west().min(other.north_west()), one.south_east().max(other.south_east()))
  shift = vector(
    try shift_into(least.x, most.x, 0.0, lens.size.x),
    try shift_into(least.y, most.y, bar, lens.size.y - bar),
  )
  Camera { ..lens.camera, center: lens.camera.center - shift / lens.scale() }
}

// How far the span from `least` to `most` has to move to be between `start` and `end`.
fn shift_into(least: F64, most: F64, start: F64, end: F64) -> F64? {
  spare = (end - start) - (most - least)
  if spare < 0.0 { return none }
  margin = min(spare / 2.0, breathing_room)
  min(max(start + margin - least, 0.0), end - margin - most)
}
