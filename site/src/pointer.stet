// Where to draw the pointer to a flag that can't be seen. Places and sizes are in pixels.
import ./geometry { Box, Disc, Vector, vector }

pub const radius = 17.0

// It keeps this far in from the sides, and from the panels above and below.
const inset = vector(28.0, 160.0)

pub data Pointer { at: Vector, heading: Vector }

// `flag` is where its foot is, and `pieces` are what the pointer mustn't cover.
pub fn toward(flag: Vector, screen: Vector, _panels: [Box], _pieces: [Disc]) -> Pointer? {
  if 0.0 <= flag.x <= screen.x and 0.0 <= flag.y <= screen.y { return none }
  outward = flag - screen / 2.0
  limit = (screen / 2.0 - inset).map(pixels => max(pixels, 40.0))
  overshoot = max(outward.x.abs() / limit.x, outward.y.abs() / limit.y)
  Pointer { at: screen / 2.0 + outward / overshoot, heading: outward.normalize_or_zero() }
}
