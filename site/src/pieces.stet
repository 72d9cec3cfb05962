// Draws the ball, the flag and the whirlpool. `time` is in seconds, and only makes things stir.
import browser
import math { pi, tau }
import vectors { Vec3 }
import ./geometry { Vector, direction, vector }
import ./pointer { Pointer }
import ./shapes { Pen, disc, line, pink, polygon, ring, white }

const flag_color = "#ff4d3d"
const pole_height = 58.0

// They're spread evenly over a sphere, each a golden angle round from the last.
const dimple_count = 130

const dimples: List<Vec3<F64>> = List.filled_by(dimple_count, i => {
  z = 1.0 - (2.0 * F64(i) + 1.0) / F64(dimple_count)
  around = direction(F64(i) * pi * (3.0 - 5.0.sqrt())) * (1.0 - z * z).sqrt()
  Vec3 { x: around.x, y: z, z: around.y }
})

// `turn` is how far the ball has rolled to the east and to the south, in radians.
pub fn draw_ball(pen: Pen, at: Vector, radius: F64, turn: Vector, time: F64) {
  for offset in [0.0, 0.5] {
    spread = (time * 0.35 + offset).floor_mod(1.0)
    ring(pen, at, radius * (1.0 + 0.7 * spread), white(0.4 * (1.0 - spread)), 1.5)
  }

  disc(pen, at + radius * 0.16, radius, "rgb(4 30 55 / 0.3)")
  lit = at - radius * 0.35
  shading = pen.create_radial_gradient(lit.x, lit.y, 0, lit.x, lit.y, radius * 1.5)
  shading.add_color_stop(0.25, "#ffffff")
  shading.add_color_stop(0.7, "#e4ecef")
  shading.add_color_stop(1, "#93b4c6")
  pen.begin_path()
  pen.arc(at.x, at.y, radius, 0, tau)
  pen.fill_style = shading
  pen.fill()
  draw_dimples(pen, at, radius, turn + direction(time * 0.9) * 0.07)
}

// It has no ripples or shadow, and its rim is inside its radius, so it's all under a ball that's in
// the same place.
pub fn draw_rival(pen: Pen, at: Vector, radius: F64, turn: Vector) {
  disc(pen, at, radius, pink(0.55))
  ring(pen, at, radius * 0.96, pink(0.9), radius * 0.08)
  draw_dimples(pen, at, radius, turn)
}

fn draw_dimples(pen: Pen, at: Vector, radius: F64, turn: Vector) {
  pen.fill_style = "rgb(70 105 130 / 0.2)"
  for dimple in dimples {
    east = vector(dimple.z, dimple.x).rotate(direction(turn.x))
    south = vector(east.x, dimple.y).rotate(direction(turn.y))
    (spot, facing) = (vector(east.y, south.y) * radius, south.x)
    if facing < 0.2 { continue }
    pen.begin_path()
    size = radius * 0.1
    pen.ellipse(at.x + spot.x, at.y + spot.y, size * facing, size, spot.y.atan2(spot.x), 0, tau)
    pen.fill()
  }
}

// The flag is the same size at every zoom, so that it can be seen from the tee.
pub fn draw_flag(pen: Pen, at: Vector, time: F64) {
  top = at - vector(0.0, pole_height)
  line(pen, [at, at + vector(26.0, 16.0)], "rgb(4 30 55 / 0.3)", 3.0)
  edge = List.filled_by(21, i => {
    along = 1.0 - F64((i - 10).abs()) / 10.0
    top + vector(36.0 * along, 1.2 * F64(i) + 3.0 * along * (5.0 * along - 5.0 * time).sin())
  })

  line(pen, edge, white(0.9), 2.5)
  polygon(pen, edge, flag_color)
  line(pen, [at, top], "#17293a", 4.5)
  line(pen, [at, top], "#ffffff", 2.2)
  disc(pen, at, 4.5, "#ffffff")
  disc(pen, at, 3.0, flag_color)
}

pub fn draw_flag_pointer(pen: Pen, shown: Pointer) {
  (at, heading) = (shown.at, shown.heading)
  disc(pen, at, pointer.radius, "#ffffff")
  disc(pen, at, pointer.radius - 2.0, flag_color)
  arrow = [vector(10.0, 0.0), vector(-7.0, 7.0), vector(-3.0, 0.0), vector(-7.0, -7.0)]
  polygon(pen, arrow.map(corner => at + corner.rotate(heading)), "#ffffff")
}

pub fn draw_whirlpool(pen: Pen, at: Vector, radius: F64, time: F64) {
  for share in [1.0, 0.7, 0.42] { disc(pen, at, radius * share, "rgb(3 32 56 / 0.28)") }

  for arm in 0..5 {
    spiral = List.filled_by(16, i => {
      out = 0.25 + F64(i) * 0.05
      at + direction(F64(arm) * tau / 5.0 + 1.6 * time - 3.5 * out) * (radius * out)
    })

    line(pen, spiral, white(0.6), radius / 24.0)
  }
}
