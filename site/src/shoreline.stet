// The coast as it's shown at one level. A speck of land there may be gone by the finest level,
// which is the one that the ball meets, so such a speck is shown as water.
import ./coast { Height, Level, cell_size, height, is_land }
import ./geometry { Point, squared_length }
import ./survey { Block }

// Gives the heights to show for a block, a row at a time.
pub fn shown(block: Block) -> List<List<Height>> {
  claim result.size == block.side
  claim every j, row in result { is_shown_row(row, block, block.top + j) }

  survey.survey(block)
}

spec fn is_shown_row(row: [Height], block: Block, y: Int) -> Bool {
  row.size == block.side
    and every i, found in row { is_shown(found, block.level, block.left + i, y) }
}

// Only a cell with real land near it is shown as land. No other height is changed, and none depends
// on the block that it's in.
spec fn is_shown(found: Int, level: Level, x: Int, y: Int) -> Bool {
  surveyed = height(level, x, y)
  if has_land_near(level, x, y) { found == surveyed } else { found == -surveyed.abs() }
}

// The ball meets land within two and a quarter cells of this one's middle.
spec fn has_land_near(level: Level, x: Int, y: Int) -> Bool {
  size = cell_size(level)
  any land: Point {
    is_land(land)
      and squared_length(x * size + size / 2 - land.x, y * size + size / 2 - land.y)
        <= (9 * size / 4) * (9 * size / 4)
  }
}
