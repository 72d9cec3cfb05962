// Finds the nearest land, down to its finest detail, without looking closely at open water.
import ./coast { cell_size, is_land, top_level }
import ./geometry { Point, is_within, squared_distance, squared_span }
import ./square { Square }

// A ball of this radius could float here without touching any land.
pub spec fn is_open(center: Point, radius: Int) -> Bool {
  every point: Point {
    if is_land(point) { not is_within(center, point, radius) }
  }
}

pub fn nearest_land(center: Point, within: Size) -> Point? {
  claim (result is none) == is_open(center, within)
  claim if result is some(land) {
    is_land(land) and every other: Point {
      if is_land(other) { squared_span(center, land) <= squared_span(center, other) }
    }
  }

  size = cell_size(top_level)
  (left, right) = ((center.x - within).floor_div(size), (center.x + within).floor_div(size))
  (top, bottom) = ((center.y - within).floor_div(size), (center.y + within).floor_div(size))
  var best = Best { land: none, to_beat: within * within + 1 }
  for y in top..bottom + 1 {
    invariant every point: Point {
      if left * size <= point.x < (right + 1) * size and top * size <= point.y < y * size {
        is_beaten(point, best, center)
      }
    }

    spec before_row = best
    for x in left..right + 1 {
      invariant improves(best, before_row, center)
      invariant every point: Point {
        if left * size <= point.x < x * size and y * size <= point.y < (y + 1) * size {
          is_beaten(point, best, center)
        }
      }

      search(Square.top(x, y), center, edit best)
    }
  }

  // Whatever is outside the squares that were searched is too far away to count.
  prove every point: Point { is_beaten(point, best, center) } by {
    geometry.is_within_its_box(center, point, within)
  }

  best.land
}

// The nearest land so far. Other land is of interest if its squared distance is under `to_beat`.
data Best { land: Point?, to_beat: Int }

spec fn is_beaten(point: Point, best: Best, center: Point) -> Bool {
  not is_land(point) or squared_span(center, point) >= best.to_beat
}

spec fn improves(best: Best, earlier: Best, center: Point) -> Bool {
  best == earlier
    or (best.to_beat < earlier.to_beat
      and best.land is some(land)
      and is_land(land)
      and squared_span(center, land) == best.to_beat)
}

fn search(area: Square, center: Point, edit best: Best) {
  claim improves(best, old best, center)
  claim every point: Point {
    if area.holds(point) { is_beaten(point, best, center) }
  }

  decreases area.level

  if area.is_all_water() { return }
  nearest = area.point_nearest(center)
  squared = squared_distance(center, nearest)
  if squared >= best.to_beat { return }
  if area.level == 0 {
    if area.is_dry() { best = Best { land: nearest, to_beat: squared } }
    return
  }

  // The nearest quarter goes first, since what it finds often rules out the others.
  half = cell_size(area.level - 1)
  (near_x, far_x) = halves(area.x, half, center.x)
  (near_y, far_y) = halves(area.y, half, center.y)
  search(area.quarter(near_x, near_y), center, edit best)
  search(area.quarter(far_x, near_y), center, edit best)
  search(area.quarter(near_x, far_y), center, edit best)
  search(area.quarter(far_x, far_y), center, edit best)
}

// The two columns that a column is cut into, with the one that's nearer to `toward` first.
fn halves(column: Int, half: Int, toward: Int) -> (Int, Int) {
  claim result == (2 * column, 2 * column + 1) or result == (2 * column + 1, 2 * column)

  (first, second) = (2 * column, 2 * column + 1)
  if toward < second * half { (first, second) } else { (second, first) }
}

pub proof fn smaller_fits(center: Point, large: Int, small: Int) {
  require 0 <= small <= large, is_open(center, large)
  claim is_open(center, small)
}
