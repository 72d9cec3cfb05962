// Paints mown stripes over the water that the ball fits into from where it lies. It's made from a
// chart, so it can be wrong about a gap that's near the ball's own width.
import ./ball { Stage, radius_at, reach_of }
import ./chart { Chart, unreached }
import ./coast { cell_size }
import ./geometry { Point, Vector }
import ./shoreline
import ./survey

const levels_finer = 3
const cells_per_radius = 1 << levels_finer

// The picture has a pixel for each cell, and goes a little past the longest shot.
const half_side = 20 * cells_per_radius
pub const side = 2 * half_side + 1
const stripe_cells = 12

// The stripes fade out over this share of the ball's reach.
const fading_share = 0.35

// `pixels` has each one's red, green, blue and opacity, a row at a time.
pub data Stripes { north_west: Point, width: Int, pixels: List<u8> }

export fn mow(lie: Point, stage: Stage) -> Stripes {
  claim never uses survey.survey except [shoreline.shown]

  radius = F64(radius_at(stage))
  map = Chart.as_shown(lie, ball.level_at(stage) - levels_finer, half_side)
  (cell, reach) = (cell_size(map.block.level), reach_of(radius_at(stage)))
  lengths = map.spread(at => at == map.middle(), radius + F64(cell) / 2.0, reach)
  beyond = map.spread(at => lengths[at] < unreached, 1.0, radius)
  var pixels = List<u8>()
  for at, away in beyond {
    edge = ((radius - away) / F64(2 * cell)).clamp(0.0, 1.0)
    fade = ((1.0 - geometry.distance(lie, map.point(at)) / reach) / fading_share).clamp(0.0, 1.0)
    opacity = if (at % side + at / side) / stripe_cells % 2 == 0 { 92.0 } else { 58.0 }
    pixels.extend([190, 255, 190, u8((opacity * edge * fade).to_int_clamped(0, 255))])
  }

  corner = Point { x: map.block.left * cell, y: map.block.top * cell }
  Stripes { north_west: corner, width: side * cell, pixels }
}
