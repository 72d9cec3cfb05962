// Turns a pull on the screen into a shot. The ball flies the other way, as from a slingshot.
import ./ball { Shot, bearing_of }
import ./geometry { Vector }

// A pull that's shorter than this many pixels is no shot, so a stray tap costs nothing.
pub const slack_pixels = 12.0

// Full power takes a further pull of this share of the screen's shorter side.
const full_pull = 0.3

// A pull aims in steps of this many degrees.
const bearing_step = 0.5

pub fn shot_for(pulled: Vector, screen: Vector) -> Shot? {
  stretch = (pulled.length() - slack_pixels) / (full_pull * min(screen.x, screen.y))
  if stretch <= 0.0 { return none }

  bearing = ((bearing_of(-pulled) / bearing_step).round() * bearing_step).floor_mod(360.0)
  Shot { bearing, power: (stretch * 100.0).round().to_int_clamped(1, 100) }
}
