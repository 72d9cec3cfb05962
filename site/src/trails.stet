// Draws where the ball has been, and where a shot would take it.
import ./aiming { Drag }
import ./geometry { vector }
import ./projection { Lens }
import ./pull
import ./roll { Roll }
import ./round { Round }
import ./shapes { Pen, disc, line, polygon, ring, white }
import ./timeline { Pose }

const splash_seconds = 0.7

// `tint` gives the wake's color at an opacity.
pub fn draw_wake(pen: Pen, lens: Lens, played: Round, pose: Pose, tint: fn(F64) -> Text) {
  for stage, rolled in played.rolls {
    if stage > pose.stage { break }
    is_rolling = stage == pose.stage
    count = if is_rolling { rolled.points_reached(pose.seconds) } else { rolled.track.points.size }
    var points = rolled.track.points[..count].map(point => lens.to_screen(point.vector()))
    if is_rolling { points.push(lens.to_screen(pose.position)) }
    line(pen, points, tint(0.12), 10.0)
    line(pen, points, tint(0.55), 2.0)
    disc(pen, points[0], 5.0, tint(0.9))
    if is_rolling { draw_splashes(pen, lens, rolled, pose, tint) }
  }
}

fn draw_splashes(pen: Pen, lens: Lens, rolled: Roll, pose: Pose, tint: fn(F64) -> Text) {
  radius = F64(rolled.track.radius) * lens.scale()
  for bank in rolled.banks {
    age = (pose.seconds - bank.seconds) / splash_seconds
    if age < 0.0 or age > 1.0 { continue }
    (at, size) =
      (lens.to_screen(bank.shore.vector()), radius * (0.4 + 1.4 * bank.force) * age.sqrt())
    disc(pen, at, size * 0.6, tint(0.5 * (1.0 - age)))
    ring(pen, at, size, tint(1.0 - age), 3.0)
  }

  // The ball's old outline lingers while it halves.
  if pose.halving > 0.0 {
    ring(pen, lens.to_screen(pose.position), radius, tint(1.0 - pose.halving * pose.halving), 2.0)
  }
}

pub fn draw_preview(pen: Pen, lens: Lens, preview: Roll) {
  points = preview.track.points.map(point => lens.to_screen(point.vector()))
  (end, radius) = (points[points.size - 1], F64(preview.track.radius) * lens.scale())
  line(pen, points, white(0.2), 2.0 * radius)
  line(pen, points, white(0.95), 3.0, dashes: [8.0, 9.0])
  ring(pen, end, radius, "#ffffff", 2.0)
  bank = preview.banks.first() else return
  tip = end + bank.rebound * (2.6 * radius)
  line(pen, [end, tip], "#ffffff", 3.0)
  head = [vector(11.0, 0.0), vector(-3.0, 7.0), vector(-3.0, -7.0)]
  polygon(pen, head.map(corner => tip + corner.rotate(bank.rebound)), "#ffffff")
  disc(pen, lens.to_screen(bank.shore.vector()), 5.0, "#ff9d3d")
}

pub fn draw_drag(pen: Pen, drag: Drag) {
  line(pen, [drag.from, drag.to], white(0.5), 2.0)
  ring(pen, drag.from, pull.slack_pixels, white(0.7), 2.0)
  disc(pen, drag.to, 7.0, white(0.9))
}
