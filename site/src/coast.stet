// The one coast, with land to the north and ocean to the south.
//
// The world is cut into square cells, and each of those into four, from `top_level` down to level
// 0. A cell's height is a blend of the four larger cells nearest to it, plus a bump of its own.
// Nothing here has a seed or a memory, so the height of a place depends only on where it is.
import ./geometry { Point }

pub const top_level = 18
pub type Level = Int where 0 <= it <= top_level

// This is far wider than any course, and leaves room to number a cell's neighbors.
pub type CellNumber = Int where -(1 << 48) <= it <= 1 << 48

// Land is above 0, and the rest is water.
pub type Height = i32

const finest_cell = 32

// A bump is this many times as tall as one that's half as wide. At 2 the shore would be smooth,
// and at 1 it would crumble to dust.
const bump_growth = 1.31
const bump_steps = 1024

const bump_scales: List<u16> =
  List.filled_by(top_level + 1, level => u16((32.0 * bump_growth.powi(level)).to_int_clamped()))

pub fn cell_size(level: Level) -> Int { finest_cell << level }

// Each level adds at most one bump, whose scale is a u16, so heights stay well inside an i32.
pub spec fn is_in_range(found: Int, level: Int) -> Bool {
  limit = (top_level - level + 3) * bump_steps * (1 << 16)
  -limit <= found <= limit
}

// What the coast is. Code that works out heights in a quicker way is proved to agree with this.
pub spec fn height(level: Level, x: Int, y: Int) -> Height {
  claim is_in_range(result, level)
  decreases top_level - level

  if level == top_level { return top_height(x, y) }
  above = level + 1
  finer_height(
    level,
    x,
    y,
    height(above, parent(x), parent(y)),
    height(above, neighbor(x), parent(y)),
    height(above, parent(x), neighbor(y)),
    height(above, neighbor(x), neighbor(y)),
  )
}

pub spec fn is_land(point: Point) -> Bool {
  height(0, point.x.floor_div(finest_cell), point.y.floor_div(finest_cell)) > 0
}

// The larger column that holds this one, and the next nearest. The same goes for rows.
pub fn parent(column: Int) -> Int {
  claim never panics
  claim 2 * result <= column <= 2 * result + 1

  column.floor_div(2)
}

pub fn neighbor(column: Int) -> Int {
  claim never panics
  claim column == 2 * result - 1 or column == 2 * result + 2

  parent(column) + column.floor_mod(2) * 2 - 1
}

// The largest cells slope down from the north, so the shore never strays far from y = 0.
pub fn top_height(x: Int, y: Int) -> Height {
  claim never panics
  claim is_in_range(result, top_level)

  i32(bump(top_level, x, y) - y.clamp(-3, 3) * (tallest_bump(top_level) / 2))
}

// A cell's height, given its parent's, those of the two larger cells beside it, and the diagonal's.
pub fn finer_height(
  level: Level,
  x: Int,
  y: Int,
  own: Height,
  across: Height,
  down: Height,
  diagonal: Height,
) -> Height {
  claim never panics
  claim if [own, across, down, diagonal].all(larger => is_in_range(larger, level + 1)) {
    is_in_range(result, level)
  }

  // New land appears only beside old land, so open water hides no rocks too small to be seen.
  claim if own <= 0 and across <= 0 and down <= 0 and diagonal <= 0 { result <= 0 }

  // Likewise, new water appears only beside old water.
  claim if own > 0 and across > 0 and down > 0 and diagonal > 0 { result > 0 }

  blend = (9 * Int(own) + 3 * Int(across) + 3 * Int(down) + diagonal) / 16

  // This never wraps for a real cell, since `height` is proved to stay in range.
  bumped = Int(i32.wrap(blend + bump(level, x, y)))
  if own <= 0 and across <= 0 and down <= 0 and diagonal <= 0 { return i32(min(bumped, blend / 2)) }
  if own > 0 and across > 0 and down > 0 and diagonal > 0 { return i32(max(bumped, blend / 2 + 1)) }
  i32(bumped)
}

pub fn tallest_bump(level: Level) -> Int { Int(bump_scales[level]) * bump_steps }

fn bump(level: Level, x: Int, y: Int) -> Int {
  (Int(scramble(level, x, y) % (2 * bump_steps)) - bump_steps) * bump_scales[level]
}

// A number that looks random, and is always the same for the same cell.
pub fn scramble(layer: Int, x: Int, y: Int) -> u32 {
  var bits = u32.wrap(x) *% 0x9e3779b1 +% u32.wrap(y) *% 0x85ebca77 +% u32.wrap(layer) *% 0xc2b2ae3d
  bits = (bits ^ (bits >> 15)) *% 0x2c1b3c6d
  bits = (bits ^ (bits >> 12)) *% 0x297a2d39
  bits ^ (bits >> 15)
}
