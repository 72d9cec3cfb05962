// What part of the world is on the screen.
import ./ball { radius_at }
import ./geometry { Disc, Vector, vector }

// The screen has the area of a square that's this many of the ball's radii across.
const radii_across = 30.0

// How quickly the camera closes on its goal, and the most doublings that it zooms by in a second.
const chase_rate = 3.2
const max_zoom_rate = 3.5

// On a sideways phone, play has a bar of this many pixels along the top, and one along the bottom.
const bar = 38.0

// What has to be in view keeps this many pixels from the bars and the sides, if there's room.
const breathing_room = 8.0

pub fn is_sideways_phone(screen: Vector) -> Bool { screen.x >= 480.0 and screen.y <= 430.0 }

// How many pixels style.css gives the panels at the top and the bottom of the screen, and a few
// to spare. The dock is tallest in the replay, and takes another row on an upright or narrow
// screen.
pub fn panel_heights(screen: Vector) -> (F64, F64) {
  if is_sideways_phone(screen) { return (bar + 4.0, 88.0) }
  (142.0, if screen.y > screen.x or screen.x < 660.0 { 163.0 } else { 130.0 })
}

// Each whole step of `zoom` doubles the scale, so at zoom n the ball of stage n is its usual size.
pub data Camera { center: Vector, zoom: F64 }

pub fn radius_at_zoom(zoom: F64) -> F64 { F64(radius_at(0)) / zoom.exp2() }

// The center and the width close the same share of their gaps, so one spot stays still on the
// screen all through a zoom, and a distant goal never swings out of view.
pub fn Camera.chase(edit self, goal: Camera, seconds: F64) {
  ease = 1.0 - (-chase_rate * seconds).exp()
  gap = goal.zoom - @zoom
  step = (gap * ease).clamp(-max_zoom_rate * seconds, max_zoom_rate * seconds)
  share = if gap.abs() < 1e-6 { ease } else { (1.0 - (-step).exp2()) / (1.0 - (-gap).exp2()) }
  @center = @center.mix(goal.center, share)
  @zoom += step
}

// A camera on a screen, whose size is in CSS pixels.
pub data Lens { camera: Camera, size: Vector }

// The radius, in pixels, of a ball that suits the zoom.
pub fn Lens.ball_pixels(self) -> F64 { (@size.x * @size.y).sqrt() / radii_across }

// In pixels to a unit of the world.
pub fn Lens.scale(self) -> F64 { @ball_pixels() / radius_at_zoom(@camera.zoom) }

pub fn Lens.to_screen(self, place: Vector) -> Vector {
  (place - @camera.center) * @scale() + @size / 2.0
}

pub fn Lens.to_world(self, pixel: Vector) -> Vector {
  (pixel - @size / 2.0) / @scale() + @camera.center
}

// Moves the camera north or south, if it must, to show a ball between the panels.
pub fn Lens.clear_of_panels(self, ball: Vector, radius: F64) -> Camera {
  (top_panels, dock) = panel_heights(@size)
  middle = (top_panels + @size.y - dock) / 2.0
  leeway = max(middle - top_panels - radius * @scale(), 0.0)
  off_middle = @to_screen(ball).y - middle
  excess = off_middle - off_middle.clamp(-leeway, leeway)
  Camera { ..@camera, center: @camera.center + vector(0.0, excess / @scale()) }
}

// Moves the camera as little as it can to show two discs between a sideways phone's bars. Gives
// none if they can't both fit.
pub fn Lens.showing_both(self, one: Disc, other: Disc) -> Camera? {
  (least, most) =
    (one.north_west().min(other.north_west()), one.south_east().max(other.south_east()))
  shift = vector(
    try shift_into(least.x, most.x, 0.0, @size.x),
    try shift_into(least.y, most.y, bar, @size.y - bar),
  )
  Camera { ..@camera, center: @camera.center - shift / @scale() }
}

// How far the span from `least` to `most` has to move to be between `start` and `end`.
fn shift_into(least: F64, most: F64, start: F64, end: F64) -> F64? {
  spare = (end - start) - (most - least)
  if spare < 0.0 { return none }
  margin = min(spare / 2.0, breathing_room)
  min(max(start + margin - least, 0.0), end - margin - most)
}
