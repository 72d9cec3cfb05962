// Places in the world. The rules use whole numbers, so that what's proved about them is exact.
// x grows toward the east, and y toward the south.

pub const units_per_meter = 8192

pub data Point { x: Int, y: Int }

pub spec fn squared_length(dx: Int, dy: Int) -> Int { dx * dx + dy * dy }
pub spec fn squared_span(a: Point, b: Point) -> Int { squared_length(a.x - b.x, a.y - b.y) }

pub spec fn is_within(a: Point, b: Point, distance: Int) -> Bool {
  squared_span(a, b) <= distance * distance
}

pub fn squared_distance(a: Point, b: Point) -> Int {
  claim result == squared_span(a, b)

  (a.x - b.x) * (a.x - b.x) + (a.y - b.y) * (a.y - b.y)
}

pub proof fn squares_keep_order(small: Int, large: Int) {
  require -large <= small <= large or large <= small <= -large
  claim small * small <= large * large
}

pub proof fn is_within_its_box(a: Point, b: Point, distance: Int) {
  require distance >= 0
  claim if is_within(a, b, distance) {
    -distance <= a.x - b.x <= distance and -distance <= a.y - b.y <= distance
  }
}
