// The round that's being played, and how much of it has been shown.
import worker
import ./architect
import ./ball { Shot, Stage }
import ./camera { Camera, Lens }
import ./course { Course, putting_stage }
import ./geometry { Vector, vector }
import ./journey { Pose }
import ./round { Round }

// A hole opens with a swoop from this far out.
const arrival_zoom = -2.0

// It's none while a hole is being laid out.
pub var current: Round? = none
pub var progress = 0.0

// Whether the camera has gone ahead to look at the flag.
pub var is_scouting = false

pub var lens = Lens {
  camera: Camera { center: vector(0.0, 0.0), zoom: 0.0 },
  size: vector(1.0, 1.0),
}

pub live pose = @current.map(played => journey.pose_at(played, @progress))
pub live stage: Stage = @pose?.stage else 0
pub live is_rolling = @current is some(played) and @stage < played.stage()

pub live can_strike =
  @current is some(played) and not played.is_over() and not @is_rolling and not @is_scouting

pub live distance_to_flag: F64? = if @current is some(played) and @pose is some(pose) {
  some((played.course.flag().vector() - pose.position).length())
} else {
  none
}

task open_hole {
  laid = await worker.run(() => architect.lay_out(1)) else architect.lay_out(1)
  if laid is some(found) { arrive_at(found) }
}

fn arrive_at(laid: Course) {
  @lens.camera = Camera { center: laid.tee().vector(), zoom: arrival_zoom }
  tee_off(laid)
}

fn tee_off(take laid: Course) {
  @current = Round(laid)
  return_to_ball()
}

fn return_to_ball() {
  @progress = F64(@current?.stage() else 0)
  @is_scouting = false
}

pub fn start_over() {
  if @current is some(played) { tee_off(played.course) }
}

pub fn take_back() {
  if edit @current is some(played) { _ = played.take_back() }
  return_to_ball()
}

pub fn toggle_scouting() {
  if not @is_rolling { @is_scouting = not @is_scouting }
}

pub fn strike(shot: Shot) {
  if @can_strike and edit @current is some(played) { _ = played.play(shot) }
}

// Moves everything on by one frame.
pub fn advance(seconds: F64, screen: Vector) {
  @lens.size = screen
  played = @current else return
  @progress = journey.played_on(played, @progress, seconds)
  @lens.camera.chase(camera_goal(), seconds)
}

pub fn camera_goal() -> Camera {
  played = @current else return @lens.camera
  if @is_scouting {
    return Camera { center: played.course.flag().vector(), zoom: F64(putting_stage) }
  }

  journey.framing(played, journey.pose_at(played, @progress), @lens.size)
}
