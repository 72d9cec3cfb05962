// A square of numbers, which can be blurred and read between its cells.

pub data Grid { side: u16, values: List<F64> }

pub fn Grid.filled_by(side: u16, value_at: fn(Int) -> F64) -> Grid {
  Grid { side, values: List.filled_by(Int(side) * side, value_at) }
}

pub fn Grid.sample(self, x: F64, y: F64) -> F64 {
  (column, row) = (x.floor(), y.floor())
  at = (row * F64(@side) + column).to_int_clamped(0, 1 << 30)
  north = @values[at] + (@values[at + 1] - @values[at]) * (x - column)
  south = @values[at + @side] + (@values[at + @side + 1] - @values[at + @side]) * (x - column)
  north + (south - north) * (y - row)
}

// The value that's `cells` to the south-east of a cell, or to the north-west if that's negative.
// Like a blur, it means nothing near the edges, so a grid needs a margin that isn't used.
pub fn Grid.diagonal_from(self, cell: Int, cells: Int) -> F64 {
  @values[(cell + cells * (Int(@side) + 1)).clamp(0, @values.size - 1)]
}

// Replaces each value by the mean of those within `reach` columns and rows of it.
pub fn Grid.blurred(self, reach: u8) -> Grid { @smeared(reach, 1).smeared(reach, @side) }

fn Grid.smeared(self, reach: u8, stride: u16) -> Grid {
  (span, count) = (Int(reach) * stride, 2 * Int(reach) + 1)
  var means = List.filled(@values.size, 0.0)
  for cell in span..@values.size - span {
    var total = 0.0
    for i in 0..count { total += @values[cell - span + i * stride] }

    means[cell] = total / F64(count)
  }

  Grid { side: @side, values: means }
}
