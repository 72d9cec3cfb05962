type Shift = Int where 0 <= it <= 8

test "two surveys agree where they overlap" (
  level: Level,
  left: i32,
  top: i8,
  dx: Shift,
  dy: Shift,
) {
  wide = survey(Block { level, left, top, side: 13 })
  narrow = survey(Block { level, left: Int(left) + dx, top: Int(top) + dy, side: 5 })
  for j, row in narrow { expect row == wide[dy + j][dx..dx + 5] }
}

test "there's land far to the north, and water far to the south" (left: i32) {
  rows = survey(Block { level: top_level, left, top: -4, side: 9 })
  expect rows[0].all(found => found > 0) and rows[8].all(found => found <= 0)
}

// The cells whose eastern neighbor is on the other side of the shore.
fn shore_cells(block: Block) -> List<(Int, Int)> {
  var cells = List<(Int, Int)>()
  for j, row in survey(block) {
    for i in 1..row.size {
      if (row[i - 1] > 0) != (row[i] > 0) { cells.push((block.left + i, block.top + j)) }
    }
  }

  cells
}

// A smooth shore would cross just four times as many cells when they're a quarter as wide.
test "the shore gets longer the more closely it's measured, at every scale" {
  var x = 0, y = 0
  for level in reverse 2..top_level {
    coarse = shore_cells(Block { level, left: x - 24, top: y - 24, side: 48 })
    fine = shore_cells(Block { level: level - 2, left: 4 * (x - 24), top: 4 * (y - 24), side: 192 })
    expect fine.size > 5 * coarse.size
    (column, row) = coarse[coarse.size / 2]
    (x, y) = (2 * column, 2 * row)
  }
}
