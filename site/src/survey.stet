// The heights of a whole block of cells, worked out together, a level at a time.
import ./coast { CellNumber, Height, Level, height, neighbor, parent, top_level }

// `left` and `top` are the block's first column and row, and it has `side` of each.
pub data Block { level: Level, left: CellNumber, top: CellNumber, side: Size }

// Gives the block's heights, a row at a time.
pub fn survey(block: Block) -> List<List<Height>> {
  // A cell has the same height whichever block it's surveyed in.
  claim result.size == block.side
  claim every j, row in result { is_row(row, block, block.top + j) }
  decreases top_level - block.level

  if block.level == top_level {
    return List.filled_by(block.side, j => top_row(block, block.top + j))
  }

  larger = block.larger()
  above = survey(larger)
  var rows = List<List<Height>>()
  for y in block.top..block.top + block.side {
    rows.push(finer_row(block, y, above[parent(y) - larger.top], above[neighbor(y) - larger.top]))
  }

  rows
}

pub spec fn is_row(row: [Height], block: Block, y: Int) -> Bool {
  row.size == block.side
    and every i, found in row { found == height(block.level, block.left + i, y) }
}

// The cells of the next level up that this block's heights are blended from.
fn Block.larger(self) -> Block {
  require @level < top_level

  Block { level: @level + 1, left: parent(@left) - 1, top: parent(@top) - 1, side: @side / 2 + 3 }
}

fn top_row(block: Block, y: Int) -> List<Height> {
  List.filled_by(block.side, i => coast.top_height(block.left + i, y))
}

fn finer_row(block: Block, y: Int, near: [Height], far: [Height]) -> List<Height> {
  proved require block.level < top_level
  proved require is_row(near, block.larger(), parent(y)), is_row(far, block.larger(), neighbor(y))
  claim is_row(result, block, y)

  start = block.larger().left
  var row = List.filled(block.side, i32(0))
  for i in 0..block.side {
    x = block.left + i
    (own, beside) = (parent(x) - start, neighbor(x) - start)
    row[i] = coast.finer_height(block.level, x, y, near[own], near[beside], far[own], far[beside])
  }

  row
}
