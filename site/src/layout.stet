// How much of the screen the panels take, for the camera and the flag's pointer to keep clear of.
import ./geometry { Vector }

// On a sideways phone, play has a bar of this many pixels along the top, and one along the bottom.
pub const bar = 38.0

pub fn is_sideways_phone(screen: Vector) -> Bool { screen.x >= 480.0 and screen.y <= 430.0 }

// How many pixels style.css gives the panels at the top and the bottom of the screen, and a few
// to spare. The dock is tallest in the replay, and takes another row on an upright or narrow
// screen.
pub fn panel_heights(screen: Vector) -> (F64, F64) {
  if is_sideways_phone(screen) { return (bar + 4.0, 88.0) }
  (142.0, if screen.y > screen.x or screen.x < 660.0 { 163.0 } else { 130.0 })
}
