// The coast as it's shown at one level. A speck of land there may be gone by the finest level,
// which is the one that the ball meets, so such a speck is shown as water.
import ./coast { Height, Level, cell_size, height, is_land }
import ./geometry { Point, squared_length }
import ./sounding { nearest_land }
import ./survey { Block, is_row }

// Gives the heights to show for a block, a row at a time.
pub fn shown(block: Block) -> List<List<Height>> {
  claim result.size == block.side
  claim every j, row in result { is_shown_row(row, block, block.top + j) }

  rows = survey.survey(block)
  List.filled_by(block.side, j => List.filled_by(block.side, i => shown_cell(block, rows, i, j)))
}

fn shown_cell(block: Block, rows: [List<Height>], i: Int, j: Int) -> Height {
  proved require is_survey(rows, block), 0 <= i < block.side, 0 <= j < block.side
  claim is_shown(result, block.level, block.left + i, block.top + j)

  surveyed = rows[j][i]
  if surveyed <= 0 or is_by_solid_ground(block, rows, i, j) { return surveyed }
  size = cell_size(block.level)
  middle = Point { x: (block.left + i) * size + size / 2, y: (block.top + j) * size + size / 2 }
  if nearest_land(middle, 9 * size / 4) is none { -surveyed } else { surveyed }
}

// Most land is near a corner where four cells of land meet, and then there's no need to search.
fn is_by_solid_ground(block: Block, rows: [List<Height>], i: Int, j: Int) -> Bool {
  proved require is_survey(rows, block), 0 <= i < block.side, 0 <= j < block.side
  claim if result { has_land_near(block.level, block.left + i, block.top + j) }

  for row in max(j - 1, 1)..min(j + 3, block.side) {
    for column in max(i - 1, 1)..min(i + 3, block.side) {
      (north, south) = (rows[row - 1], rows[row])
      if north[column - 1] > 0
          and north[column] > 0
          and south[column - 1] > 0
          and south[column] > 0 {
        (x, y, size) = (block.left + column, block.top + row, cell_size(block.level))
        corner = Point { x: x * size, y: y * size }
        proof corner_stays_land(corner, block.level, x, y)
        proof is_land_near(corner, block.level, block.left + i, block.top + j)
        return true
      }
    }
  }

  false
}

// If four cells of land meet at a corner, so do four of their quarters, all the way down.
proof fn corner_stays_land(corner: Point, level: Level, x: Int, y: Int) {
  require corner.x == x * cell_size(level), corner.y == y * cell_size(level)
  require height(level, x - 1, y - 1) > 0, height(level, x, y - 1) > 0
  require height(level, x - 1, y) > 0, height(level, x, y) > 0
  claim is_land(corner)
  decreases level

  if level > 0 { corner_stays_land(corner, level - 1, 2 * x, 2 * y) }
}

proof fn is_land_near(land: Point, level: Level, x: Int, y: Int) {
  spec size = cell_size(level)

  require is_land(land)
  require (x - 1) * size <= land.x <= (x + 2) * size, (y - 1) * size <= land.y <= (y + 2) * size

  claim has_land_near(level, x, y)

  // It's at most a cell and a half from the middle each way, which makes 2.12 cells in all.
  geometry.squares_keep_order(x * size + size / 2 - land.x, 3 * size / 2)
  geometry.squares_keep_order(y * size + size / 2 - land.y, 3 * size / 2)
}

spec fn is_survey(rows: [List<Height>], block: Block) -> Bool {
  rows.size == block.side and every j, row in rows { is_row(row, block, block.top + j) }
}

spec fn is_shown_row(row: [Height], block: Block, y: Int) -> Bool {
  row.size == block.side
    and every i, found in row { is_shown(found, block.level, block.left + i, y) }
}

// Only a cell with real land near it is shown as land. No other height is changed, and none depends
// on the block that it's in.
spec fn is_shown(found: Int, level: Level, x: Int, y: Int) -> Bool {
  surveyed = height(level, x, y)
  if has_land_near(level, x, y) { found == surveyed } else { found == -surveyed.abs() }
}

// The ball meets land within two and a quarter cells of this one's middle.
spec fn has_land_near(level: Level, x: Int, y: Int) -> Bool {
  size = cell_size(level)
  any land: Point {
    is_land(land)
      and squared_length(x * size + size / 2 - land.x, y * size + size / 2 - land.y)
        <= (9 * size / 4) * (9 * size / 4)
  }
}
