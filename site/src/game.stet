// The round that's being played, and how much of it has been shown.
import worker
import ./architect
import ./ball { Shot, Stage }
import ./camera { Camera, Lens }
import ./course { Course }
import ./geometry { Vector, vector }
import ./journey { Pose }
import ./round { Round }

// A hole opens with a swoop from this far out.
const arrival_zoom = -2.0

// It's none while a hole is being laid out.
pub var current: Round? = none
pub var progress = 0.0

pub var lens = Lens {
  camera: Camera { center: vector(0.0, 0.0), zoom: 0.0 },
  size: vector(1.0, 1.0),
}

pub live pose = @current.map(played => journey.pose_at(played, @progress))
pub live stage: Stage = @pose?.stage else 0
pub live can_strike = @current is some(played) and not played.is_over() and @stage == played.stage()

task open_hole {
  laid = await worker.run(() => architect.lay_out(1)) else architect.lay_out(1)
  if laid is some(found) { arrive_at(found) }
}

fn arrive_at(laid: Course) {
  @lens.camera = Camera { center: laid.tee().vector(), zoom: arrival_zoom }
  @current = Round(laid)
  @progress = 0.0
}

pub fn strike(shot: Shot) {
  if @can_strike and edit @current is some(played) { _ = played.play(shot) }
}

// Moves everything on by one frame.
pub fn advance(seconds: F64, screen: Vector) {
  @lens.size = screen
  played = @current else return
  @progress = journey.played_on(played, @progress, seconds)
  @lens.camera.chase(camera_goal(), seconds)
}

pub fn camera_goal() -> Camera {
  played = @current else return @lens.camera
  journey.framing(played, journey.pose_at(played, @progress), @lens.size)
}
