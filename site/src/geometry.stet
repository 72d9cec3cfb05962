// Places in the world. The rules use whole numbers, so that what's proved about them is exact.
// x grows toward the east, and y toward the south.
import vectors { Vec2 }

pub const units_per_meter = 8192

pub fn centimeters_in(units: F64) -> Int {
  (100.0 * units / F64(units_per_meter)).round().to_int_clamped()
}

pub data Point { x: Int, y: Int }

// Aiming and drawing use floats.
pub type Vector = Vec2<F64>

pub fn vector(x: F64, y: F64) -> Vector { Vec2 { x, y } }
pub fn direction(angle: F64) -> Vector { vector(angle.cos(), angle.sin()) }
pub fn Point.vector(self) -> Vector { vector(F64(@x), F64(@y)) }
pub fn Point.toward(self, other: Point) -> Vector { other.vector() - @vector() }
pub fn distance(a: Point, b: Point) -> F64 { a.toward(b).length() }

// Something round, as it's drawn on the screen.
pub data Disc { center: Vector, radius: F64 }

pub fn Disc.north_west(self) -> Vector { @center - @radius }
pub fn Disc.south_east(self) -> Vector { @center + @radius }

pub data Box { north_west: Vector, south_east: Vector }

pub fn Disc.bounds(self) -> Box { Box { north_west: @north_west(), south_east: @south_east() } }

pub fn Box.grown(self, margin: F64) -> Box {
  Box { north_west: @north_west - margin, south_east: @south_east + margin }
}

pub fn Box.has(self, place: Vector) -> Bool {
  @north_west.x <= place.x <= @south_east.x and @north_west.y <= place.y <= @south_east.y
}

// This leaves out its edges.
pub fn Box.surrounds(self, place: Vector) -> Bool {
  @north_west.x < place.x < @south_east.x and @north_west.y < place.y < @south_east.y
}

// This rounds toward where it began, so it never moves further than it was asked to.
pub fn Point.moved(self, step: Vector) -> Point {
  Point { x: @x + step.x.trunc().to_int_clamped(), y: @y + step.y.trunc().to_int_clamped() }
}

pub spec fn squared_length(dx: Int, dy: Int) -> Int { dx * dx + dy * dy }
pub spec fn squared_span(a: Point, b: Point) -> Int { squared_length(a.x - b.x, a.y - b.y) }

pub spec fn is_within(a: Point, b: Point, limit: Int) -> Bool {
  squared_span(a, b) <= limit * limit
}

pub fn squared_distance(a: Point, b: Point) -> Int {
  claim result == squared_span(a, b)

  (a.x - b.x) * (a.x - b.x) + (a.y - b.y) * (a.y - b.y)
}

pub proof fn squares_keep_order(small: Int, large: Int) {
  require -large <= small <= large or large <= small <= -large
  claim small * small <= large * large
}

pub proof fn is_within_its_box(a: Point, b: Point, limit: Int) {
  require limit >= 0
  claim if is_within(a, b, limit) {
    -limit <= a.x - b.x <= limit and -limit <= a.y - b.y <= limit
  }
}

// Two moves, one after the other, go no further than the sum of their lengths.
pub proof fn lengths_add(ux: Int, uy: Int, u: Int, vx: Int, vy: Int, v: Int) {
  require u >= 0, squared_length(ux, uy) <= u * u
  require v >= 0, squared_length(vx, vy) <= v * v
  claim squared_length(ux + vx, uy + vy) <= (u + v) * (u + v)

  (dot, cross) = (ux * vx + uy * vy, ux * vy - uy * vx)
  prove dot * dot + cross * cross == squared_length(ux, uy) * squared_length(vx, vy)
  mul_monotonic(squared_length(ux, uy), u * u, squared_length(vx, vy))
  mul_monotonic(squared_length(vx, vy), v * v, u * u)

  // This is the Cauchy-Schwarz inequality.
  prove dot * dot <= (u * v) * (u * v)
  roots_keep_order(dot, u * v)
}

proof fn roots_keep_order(small: Int, large: Int) {
  require large >= 0, small * small <= large * large
  claim small <= large
}

pub proof fn lengths_scale(dx: Int, dy: Int, length: Int, factor: Int, limit: Int) {
  require length >= 0, squared_length(dx, dy) <= length * length
  require factor >= 0, factor * length <= limit
  claim squared_length(factor * dx, factor * dy) <= limit * limit

  mul_monotonic(squared_length(dx, dy), length * length, factor * factor)
}

pub proof fn lengths_divide(dx: Int, dy: Int, length: Int, factor: Int) {
  require factor > 0
  require squared_length(factor * dx, factor * dy) <= (factor * length) * (factor * length)
  claim squared_length(dx, dy) <= length * length
}
