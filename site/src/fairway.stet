// Paints mown stripes over the water that the ball fits into from where it lies. It's made from a
// chart, so it can be wrong about a gap that's near the ball's own width.
import ./ball { Stage, radius_at, reach_of }
import ./chart { Chart, unreached }
import ./coast { cell_size }
import ./geometry { Point, Vector }
import ./shoreline
import ./survey

const levels_finer = 3
const cells_per_radius = 1 << levels_finer

// The picture has a pixel for each cell, and goes a little past the longest shot.
const half_side = 20 * cells_per_radius
pub const side = 2 * half_side + 1
const stripe_cells = 12

// Each part is from 0 to 255.
data Ink { red: F64, green: F64, blue: F64, opacity: F64 }
Ink is vector

// One stripe lightens the water and the next darkens the shallows, so they differ at any depth.
const light_ink = Ink { red: 205.0, green: 255.0, blue: 205.0, opacity: 62.0 }
const dark_ink = Ink { red: 0.0, green: 146.0, blue: 96.0, opacity: 44.0 }

// A line closes each gap that's too narrow.
const barrier_ink = Ink { red: 6.0, green: 36.0, blue: 62.0, opacity: 200.0 }

// The stripes fade out over this share of the ball's reach.
const fading_share = 0.35

// `pixels` has each one's red, green, blue and opacity, a row at a time.
pub data Stripes { north_west: Point, width: Int, pixels: List<u8> }

export fn mow(lie: Point, stage: Stage) -> Stripes {
  claim never uses survey.survey except [shoreline.shown]

  radius = F64(radius_at(stage))
  map = Chart.as_shown(lie, ball.level_at(stage) - levels_finer, half_side)
  (cell, reach) = (cell_size(map.block.level), reach_of(radius_at(stage)))
  lengths = map.spread(at => at == map.middle(), radius + F64(cell) / 2.0, unreached)
  beyond = map.spread(at => lengths[at] <= reach, 1.0, radius)

  // A gap is where even a ball with no end to its reach would stop.
  into_gap = map.spread(at => lengths[at] < unreached, 1.0, radius)
  var pixels = List<u8>()
  for at, away in beyond {
    (cells_inside, cells_to_gap) =
      ((radius - away) / F64(cell), (radius - into_gap[at]) / F64(cell))
    fade = (1.0 - geometry.distance(lie, map.point(at)) / reach) / fading_share
    plain = if (at % side + at / side) / stripe_cells % 2 == 0 { light_ink } else { dark_ink }
    stripe = Ink { ..plain, opacity: plain.opacity * share(fade) }

    // The shore itself needs no line, so it thins out there.
    barrier = share(2.5 - cells_to_gap) * share((map.clearances[at] / F64(cell) - 1.5) / 2.0)
    ink = stripe + (barrier_ink - stripe) * barrier
    for part in [ink.red, ink.green, ink.blue, ink.opacity * share(cells_inside)] {
      pixels.push(u8(part.to_int_clamped(0, 255)))
    }
  }

  corner = Point { x: map.block.left * cell, y: map.block.top * cell }
  Stripes { north_west: corner, width: side * cell, pixels }
}

fn share(amount: F64) -> F64 { amount.clamp(0.0, 1.0) }
