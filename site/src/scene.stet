// The canvas: its frame loop, its pointer, and the order in which things are drawn on it.
import browser
import ./aiming
import ./atlas
import ./caddie
import ./camera
import ./course { Course, cup_radius }
import ./creatures
import ./game
import ./geometry { Disc, Vector, vector }
import ./panels
import ./pieces
import ./playback
import ./pointer
import ./projection { Lens }
import ./round { Round }
import ./shapes { Pen, pink, white }
import ./timeline { Pose }
import ./trails

// A hidden tab gets no frames, so a longer gap between two counts as this many seconds.
const longest_frame = 0.25
const max_density = 2.0

pub view Scene() {
  <canvas
    id="course"
    tabindex="0"
    role="img"
    aria-label="The ball, the coast and the flag"
    class.can-strike={game.can_strike}
    on.pointerdown={aiming.press(event)}
    on.pointermove={aiming.move(event)}
    on.pointerup={aiming.release(event)}
    on.pointercancel={aiming.cancel()}
    on.blur={aiming.cancel()}
    on.contextmenu={aiming.cancel()}
    on.mount={await animate(element)}
  ></canvas>
}

fn animate(canvas: HTMLCanvasElement) {
  pen = canvas.get_context("2d") else return
  var last_time = await Window.next_frame() / 1000.0
  loop {
    time = await Window.next_frame() / 1000.0
    screen = vector(F64(max(canvas.client_width, 1)), F64(max(canvas.client_height, 1)))
    density = min(window.device_pixel_ratio, max_density)
    fit(canvas, screen * density)
    pen.set_transform(density, 0, 0, density, 0, 0)
    seconds = min(time - last_time, longest_frame)
    if game.shown is some(played) { playback.advance(played, seconds) }
    camera.advance(seconds, screen)
    draw(pen, camera.lens_now, density, time)
    last_time = time
  }
}

fn fit(canvas: HTMLCanvasElement, pixels: Vector) {
  (width, height) = (pixels.x.round().to_int_clamped(), pixels.y.round().to_int_clamped())
  if canvas.width != width { canvas.width = width }
  if canvas.height != height { canvas.height = height }
}

fn draw(pen: Pen, lens: Lens, density: F64, time: F64) {
  pen.fill_style = "#0d4c84"
  pen.fill_rect(0, 0, lens.size.x, lens.size.y)
  atlas.draw(pen, lens, camera.lens_ahead(), density)

  played = game.shown else return
  pose = game.pose else return
  creatures.draw(pen, lens, time)
  if playback.replay is none { caddie.draw(pen, lens, played.course, pose, time) }
  cup = lens.to_screen(played.course.flag().vector())
  pieces.draw_whirlpool(pen, cup, F64(cup_radius) * lens.scale(), time)

  // The rival comes first, so that it never hides the player's ball.
  draw_rival(pen, lens)
  trails.draw_wake(pen, lens, played, pose, white)
  if aiming.preview is some(preview) { trails.draw_preview(pen, lens, preview) }
  ball = pose.ball_on(lens)
  pieces.draw_ball(pen, ball.center, ball.radius, timeline.turn_at(played, pose), time)
  pieces.draw_flag(pen, cup, time)
  draw_pointer(pen, lens, played, pose)
  if aiming.drag is some(drag) { trails.draw_drag(pen, drag) }
}

fn draw_rival(pen: Pen, lens: Lens) {
  (rival, pose) = (game.rival_so_far else return, game.rival_pose else return)
  trails.draw_wake(pen, lens, rival, pose, pink)
  ball = pose.ball_on(lens)
  pieces.draw_rival(pen, ball.center, ball.radius, timeline.turn_at(rival, pose))
}

// It covers neither ball nor, in play, what the player is aiming at.
fn draw_pointer(pen: Pen, lens: Lens, played: Round, pose: Pose) {
  var in_view: List<Disc> = [pose.ball_on(lens)]
  if game.rival_pose is some(rival) { in_view.push(rival.ball_on(lens)) }
  if playback.replay is none and not game.is_scouting {
    in_view.push(timeline.target_on(lens, played, pose.stage))
  }

  flag = lens.to_screen(played.course.flag().vector())
  shown = pointer.toward(flag, lens.size, panels.boxes(), in_view) else return
  pieces.draw_flag_pointer(pen, shown)
}
