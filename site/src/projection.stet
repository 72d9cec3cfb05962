// Turns places in the world into pixels, and back. camera.stet decides where the camera goes.
import ./ball { radius_at }
import ./geometry { Vector }

// The screen has the area of a square that's this many of the ball's radii across.
const radii_across = 30.0

// Each whole step of `zoom` doubles the scale, so at zoom n the ball of stage n is its usual size.
pub data Camera { center: Vector, zoom: F64 }

pub fn radius_at_zoom(zoom: F64) -> F64 { F64(radius_at(0)) / zoom.exp2() }

// A camera on a screen, whose size is in CSS pixels.
pub data Lens { camera: Camera, size: Vector }

// The radius, in pixels, of a ball that suits the zoom.
pub fn Lens.ball_pixels(self) -> F64 { (@size.x * @size.y).sqrt() / radii_across }

// In pixels to a unit of the world.
pub fn Lens.scale(self) -> F64 { @ball_pixels() / radius_at_zoom(@camera.zoom) }

pub fn Lens.to_screen(self, place: Vector) -> Vector {
  (place - @camera.center) * @scale() + @size / 2.0
}

pub fn Lens.to_world(self, pixel: Vector) -> Vector {
  (pixel - @size / 2.0) / @scale() + @camera.center
}
