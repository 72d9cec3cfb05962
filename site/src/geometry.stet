// Places in the world. The rules use whole numbers, so that what's proved about them is exact.
// x grows toward the east, and y toward the south.

pub const units_per_meter = 8192

pub data Point { x: Int, y: Int }

pub fn squared_distance(a: Point, b: Point) -> Int {
  (a.x - b.x) * (a.x - b.x) + (a.y - b.y) * (a.y - b.y)
}
