// A cell with the heights of the eight cells around it, which settle all the coast inside it.
import ./coast {
  CellNumber, Height, Level, cell_size, height, is_land, neighbor, parent, top_level,
}
import ./geometry { Point, squared_span }

data Row { west: Height, middle: Height, east: Height }

pub type Square {
  pub readonly level: Level,
  pub readonly x: CellNumber,
  pub readonly y: CellNumber,
  north: Row,
  middle: Row,
  south: Row,
}
  claim is_row(@north, @level, @x, @y - 1)
  claim is_row(@middle, @level, @x, @y)
  claim is_row(@south, @level, @x, @y + 1)

spec fn is_row(row: Row, level: Level, x: Int, y: Int) -> Bool {
  row.west == height(level, x - 1, y)
    and row.middle == height(level, x, y)
    and row.east == height(level, x + 1, y)
}

pub spec fn is_in_cell(point: Point, level: Level, x: Int, y: Int) -> Bool {
  size = cell_size(level)
  x * size <= point.x < x * size + size and y * size <= point.y < y * size + size
}

pub spec fn Square.holds(self, point: Point) -> Bool { is_in_cell(point, @level, @x, @y) }

pub fn Square.top(x: Int, y: Int) -> Square {
  Square {
    level: top_level,
    x,
    y,
    north: top_row(x, y - 1),
    middle: top_row(x, y),
    south: top_row(x, y + 1),
  }
}

fn top_row(x: Int, y: Int) -> Row {
  Row {
    west: coast.top_height(x - 1, y),
    middle: coast.top_height(x, y),
    east: coast.top_height(x + 1, y),
  }
}

// One of the four cells that this one is cut into.
pub fn Square.quarter(self, x: Int, y: Int) -> Square {
  proved require @level > 0, parent(x) == @x, parent(y) == @y
  claim result.level == @level - 1 and result.x == x and result.y == y

  Square {
    level: @level - 1,
    x,
    y,
    north: @finer_row(x, y - 1),
    middle: @finer_row(x, y),
    south: @finer_row(x, y + 1),
  }
}

fn Square.finer_row(self, x: Int, y: Int) -> Row {
  proved require @level > 0, parent(x) == @x, 2 * @y - 1 <= y <= 2 * @y + 2
  claim is_row(result, @level - 1, x, y)

  Row { west: @finer(x - 1, y), middle: @finer(x, y), east: @finer(x + 1, y) }
}

fn Square.finer(self, x: Int, y: Int) -> Height {
  proved require @level > 0, 2 * @x - 1 <= x <= 2 * @x + 2, 2 * @y - 1 <= y <= 2 * @y + 2
  claim result == height(@level - 1, x, y)

  (own, across) = (@at(parent(x), parent(y)), @at(neighbor(x), parent(y)))
  (down, diagonal) = (@at(parent(x), neighbor(y)), @at(neighbor(x), neighbor(y)))
  coast.finer_height(@level - 1, x, y, own, across, down, diagonal)
}

fn Square.at(self, x: Int, y: Int) -> Height {
  proved require @x - 1 <= x <= @x + 1, @y - 1 <= y <= @y + 1
  claim result == height(@level, x, y)

  row = if y < @y { @north } else if y == @y { @middle } else { @south }
  if x < @x { row.west } else if x == @x { row.middle } else { row.east }
}

// Whether it's sure to hold no land, however closely it's looked at.
pub fn Square.is_all_water(self) -> Bool {
  claim every point: Point {
    if result and @holds(point) { not is_land(point) }
  } by {
    water_stays_water(point, @level, @x, @y)
  }

  @north.is_water() and @middle.is_water() and @south.is_water()
}

fn Row.is_water(self) -> Bool { @west <= 0 and @middle <= 0 and @east <= 0 }

// At the finest level, a square is either all land or all water.
pub fn Square.is_dry(self) -> Bool {
  claim every point: Point {
    if @level == 0 and @holds(point) { is_land(point) == result }
  }

  @middle.middle > 0
}

pub fn Square.point_nearest(self, to: Point) -> Point {
  claim @holds(result)
  claim every point: Point {
    if @holds(point) { squared_span(to, result) <= squared_span(to, point) }
  }

  size = cell_size(@level)
  (left, top) = (@x * size, @y * size)
  nearest = Point { x: to.x.clamp(left, left + size - 1), y: to.y.clamp(top, top + size - 1) }
  prove every point: Point {
    if @holds(point) { squared_span(to, nearest) <= squared_span(to, point) }
  } by {
    geometry.squares_keep_order(to.x - nearest.x, to.x - point.x)
    geometry.squares_keep_order(to.y - nearest.y, to.y - point.y)
  }

  nearest
}

// If a cell and its neighbors are water, so are each quarter and its neighbors, all the way down.
proof fn water_stays_water(point: Point, level: Level, x: Int, y: Int) {
  require is_in_cell(point, level, x, y)
  require every i in x - 1..=x + 1 {
    every j in y - 1..=y + 1 { height(level, i, j) <= 0 }
  }

  claim not is_land(point)
  decreases level

  if level == 0 { return }
  half = cell_size(level - 1)
  column = if point.x < (2 * x + 1) * half { 2 * x } else { 2 * x + 1 }
  row = if point.y < (2 * y + 1) * half { 2 * y } else { 2 * y + 1 }
  water_stays_water(point, level - 1, column, row)
}
