// A coarse map of the water round a point, for planning. It's quick and only nearly right, so
// whatever it proposes is then tried with a real Track.
import math { tau }
import ./coast { Height, Level, cell_size }
import ./geometry { Point, Vector, distance }
import ./shoreline
import ./survey { Block }

pub const unreached = 1e30

const compass: List<Vector> = List.filled_by(16, i => geometry.direction(F64(i) * tau / 16.0))

// Cells are numbered row by row. Each one's clearance is its distance from land.
pub type Chart { pub readonly block: Block, pub readonly clearances: List<F64> }

// The chart goes `cells` each way from the center.
pub fn Chart.new(center: Point, level: Level, cells: Size) -> Chart {
  block = block_around(center, level, cells)
  Chart.of(block, dry_cells(survey.survey(block)))
}

// The same, with just the land that the player sees. Holes would move if they were planned on this.
pub fn Chart.as_shown(center: Point, level: Level, cells: Size) -> Chart {
  block = block_around(center, level, cells)
  Chart.of(block, dry_cells(shoreline.shown(block)))
}

fn block_around(center: Point, level: Level, cells: Size) -> Block {
  size = cell_size(level)
  (left, top) = (center.x.floor_div(size) - cells, center.y.floor_div(size) - cells)
  Block { level, left, top, side: 2 * cells + 1 }
}

fn dry_cells(rows: [List<Height>]) -> List<Bool> {
  rows.flat_map(row => row.map(height => height > 0))
}

fn Chart.of(block: Block, is_dry: [Bool]) -> Chart {
  blank = Chart { block, clearances: List.filled(is_dry.size, unreached) }
  Chart { block, clearances: blank.spread(cell => is_dry[cell], 0.0, unreached) }
}

pub fn Chart.middle(self) -> Int { @clearances.size / 2 }

pub fn Chart.point(self, cell: Int) -> Point {
  size = cell_size(@block.level)
  (column, row) = (@block.left + cell % @block.side, @block.top + cell / @block.side)
  Point { x: column * size + size / 2, y: row * size + size / 2 }
}

pub fn Chart.covers(self, point: Point) -> Bool {
  size = cell_size(@block.level)
  0 <= point.x.floor_div(size) - @block.left < @block.side
    and 0 <= point.y.floor_div(size) - @block.top < @block.side
}

pub fn Chart.cell_at(self, point: Point) -> Int {
  size = cell_size(@block.level)
  (point.y.floor_div(size) - @block.top) * @block.side + point.x.floor_div(size) - @block.left
}

// Gives each cell's distance from the nearest source, by ways that keep `clearance` from land.
// A cell that's further than `limit` is `unreached`.
pub fn Chart.spread(self, is_source: fn(Int) -> Bool, clearance: F64, limit: F64) -> List<F64> {
  var distances = List.filled(@clearances.size, unreached), waiting = Deque<Int>()
  for cell in 0..distances.size {
    if not is_source(cell) { continue }
    distances[cell] = 0.0
    waiting.push_back(cell)
  }

  steps = @steps()
  while waiting.pop_front() is some(cell) {
    if @is_on_edge(cell) { continue }
    for (offset, length) in steps {
      (next, further) = (cell + offset, distances[cell] + length)
      if further >= distances[next] or further > limit or @clearances[next] < clearance { continue }
      distances[next] = further
      waiting.push_back(next)
    }
  }

  distances
}

// The eight ways out of a cell. Their lengths are whole, so that equal ways add up to equal sums.
fn Chart.steps(self) -> List<(Int, F64)> {
  side: Int = @block.side
  straight = F64(cell_size(@block.level))
  slanted = (straight * 1.414).round()
  [-1, 1, -side, side].map(offset => (offset, straight))
    + [-side - 1, -side + 1, side - 1, side + 1].map(offset => (offset, slanted))
}

fn Chart.is_on_edge(self, cell: Int) -> Bool {
  (side, column) = (@block.side, cell % @block.side)
  column == 0 or column == side - 1 or cell < side or cell >= @clearances.size - side
}

// The share of the compass in which land is seen within `range` of a point.
pub fn Chart.shelter(self, at: Point, range: F64) -> F64 {
  F64(compass.count(heading => @sees_land(at, heading, range))) / F64(compass.size)
}

fn Chart.sees_land(self, from: Point, heading: Vector, range: F64) -> Bool {
  var along = 0.0
  while along < range {
    seen = from.moved(heading * along)
    if not @covers(seen) { return false }
    clearance = @clearances[@cell_at(seen)]
    if clearance == 0.0 { return true }
    along += clearance
  }

  false
}

// Follows a spread back from a cell that it reached, and gives the corners of a taut way there.
pub fn Chart.way_to(self, goal: Int, distances: [F64], clearance: F64) -> List<Point> {
  steps = @steps()
  var corners: List<Point> = [@point(goal)], cell = goal
  while distances[cell] > 0.0 {
    (offset, _) = steps.min_by(step => distances[cell + step.0] + step.1) else break
    corner = corners[corners.size - 1]
    if not @has_clear_line(corner, @point(cell + offset), clearance) { corners.push(@point(cell)) }
    cell += offset
  }

  corners.reversed()
}

fn Chart.has_clear_line(self, from: Point, to: Point, clearance: F64) -> Bool {
  samples = (distance(from, to) / F64(cell_size(@block.level))).round().to_int_clamped()
  samples.all_below(i => {
    passed = from.moved(from.toward(to) * (F64(i) / F64(samples)))
    @clearances[@cell_at(passed)] >= clearance
  })
}
