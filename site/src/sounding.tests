import ./survey { Block }

// Closes in on a point of water that has land just north of it.
pub fn shore_point(x: Int) -> Point {
  var dry = -5 * cell_size(top_level), wet = 5 * cell_size(top_level)
  while wet - dry > 1 {
    y = (dry + wet) / 2
    if nearest_land(Point { x, y }, 0) is none { wet = y } else { dry = y }
  }

  Point { x, y: wet }
}

// A slow model, which looks at every one of the finest cells.
pub fn plain_squared_distance(center: Point, within: Size) -> Int? {
  (left, top) = ((center.x - within).floor_div(32), (center.y - within).floor_div(32))
  var distances = List<Int>()
  for j, row in survey.survey(Block { level: 0, left, top, side: within / 16 + 2 }) {
    for i, found in row {
      (x, y) = ((left + i) * 32, (top + j) * 32)
      dx = max(max(x - center.x, center.x - x - 31), 0)
      dy = max(max(y - center.y, center.y - y - 31), 0)
      if found > 0 and dx * dx + dy * dy <= within * within { distances.push(dx * dx + dy * dy) }
    }
  }

  distances.min()
}

test "the nearest land is what a look at every cell finds" (x: i32, dx: i8, dy: i8, range: u8) {
  shore = shore_point(x)
  center = Point { x: shore.x + Int(dx) * 7, y: shore.y + Int(dy) * 7 }
  within = Int(range) * 5
  found = nearest_land(center, within).map(land => squared_distance(center, land))
  expect found == plain_squared_distance(center, within)
}

test "land that's exactly at the limit counts" {
  shore = shore_point(12_345)
  expect nearest_land(shore, 0) is none
  expect nearest_land(shore, 1) is not none
}

test "the ocean is empty, and a point inland is its own nearest land" {
  expect nearest_land(Point { x: 0, y: 90_000_000 }, 9_000_000) is none
  inland = Point { x: -7, y: -90_000_000 }
  expect nearest_land(inland, 9_000_000) == inland
}
