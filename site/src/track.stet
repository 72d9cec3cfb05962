// The way that a ball has come. It's the only means of moving one, and can't pass over any land.
import ./coast { is_land }
import ./geometry { Point, is_within, lengths_add, lengths_scale, squared_distance, squared_span }
import ./sounding { is_open, nearest_land }

pub type Track {
  pub readonly radius: Size,
  pub readonly points: List<Point>,
  // How far past its own edge the ball looks for land. Looking further takes longer.
  sight: Size,
  // How far the ball can safely go from where it is now, and the nearest land, if that's in sight.
  pub readonly room: Size,
  pub readonly shore: Point?,
}
  claim @points.size > 0 and is_open(@points[@points.size - 1], @radius + @room)
  claim every point in @points { is_open(point, @radius) }
  claim every i in 1..@points.size { can_hop(@points[i - 1], @points[i], @radius) }

// The water round the ball is so wide that a hop of this length is safe in any direction.
pub spec fn can_hop(from: Point, to: Point, radius: Size) -> Bool {
  any length: Size {
    is_within(from, to, length) and is_open(from, radius + length)
  }
}

pub fn Track.launch(at: Point, radius: Size, sight: Size) -> Track? {
  claim (result is not none) == is_open(at, radius)
  claim if result is some(track) { track.radius == radius and track.points == [at] }

  if nearest_land(at, radius) is not none { return none }
  (room, shore) = look_around(at, radius, sight)
  Track { radius, points: [at], sight, room, shore }
}

pub fn Track.start(self) -> Point { @points[0] }
pub fn Track.end(self) -> Point { @points[@points.size - 1] }

pub fn Track.length(self) -> F64 {
  var total = 0.0
  for i in 1..@points.size { total += geometry.distance(@points[i - 1], @points[i]) }

  total
}

// Moves the ball in a straight line. Returns false if it hasn't room to go that far.
pub fn Track.hop(edit self, to: Point) -> Bool {
  claim result == is_within(old @end(), to, old @room)
  claim @radius == old @radius
  claim if result { @points == old @points + [to] } else { identical(self, old self) }

  if squared_distance(@end(), to) > @room * @room { return false }
  proof lands_in_open_water(@end(), to, @radius, @room)
  (@room, @shore) = look_around(to, @radius, @sight)
  @points.push(to)
  true
}

// Hops straight to each corner in turn. Returns false if land is in the way.
pub fn Track.follow(edit self, corners: [Point]) -> Bool {
  claim @radius == old @radius and @start() == old @start()
  claim if result { @end() == (corners.last() else old @end()) }

  for corner in corners {
    while not @hop(corner) {
      next = @end().moved(@end().toward(corner).normalize_or_zero() * F64(@room))
      if next == @end() or not @hop(next) { return false }
    }
  }

  true
}

fn look_around(at: Point, radius: Size, sight: Size) -> (Size, Point?) {
  proved require is_open(at, radius)
  claim is_open(at, radius + result.0)

  shore = nearest_land(at, radius + sight) else return (sight, none)
  clear = (squared_distance(at, shore) - 1).isqrt()
  (max(clear - radius, 0), shore)
}

proof fn lands_in_open_water(from: Point, to: Point, radius: Size, length: Size) {
  require is_within(from, to, length), is_open(from, radius + length)
  claim is_open(to, radius)

  prove every land: Point {
    if is_within(to, land, radius) { is_within(from, land, radius + length) }
  } by {
    lengths_add(from.x - to.x, from.y - to.y, length, to.x - land.x, to.y - land.y, radius)
  }
}

// The point that's `along` parts in `whole` of the way from a to b is also `across` parts in
// `whole` of the way from p to q. Any two lines between points that cross do so at such a place.
spec fn cross_at(
  a: Point,
  b: Point,
  p: Point,
  q: Point,
  along: Int,
  across: Int,
  whole: Int,
) -> Bool {
  whole > 0
    and 0 <= along <= whole
    and 0 <= across <= whole
    and whole * a.x + along * (b.x - a.x) == whole * p.x + across * (q.x - p.x)
    and whole * a.y + along * (b.y - a.y) == whole * p.y + across * (q.y - p.y)
}

// If the ball's center ever passes between two points of land, they're further apart than it's
// wide.
pub proof fn enters_only_wider_gaps(
  track: Track,
  hop: Int,
  left: Point,
  right: Point,
  along: Int,
  across: Int,
  whole: Int,
) {
  require 1 <= hop < track.points.size, is_land(left), is_land(right)
  require cross_at(track.points[hop - 1], track.points[hop], left, right, along, across, whole)
  claim not is_within(left, right, 2 * track.radius)

  (from, to, radius) = (track.points[hop - 1], track.points[hop], track.radius)
  prove every length: Size {
    if is_within(from, to, length) and is_within(left, right, 2 * radius) {
      is_within(from, left, radius + length) or is_within(from, right, radius + length)
    }
  } by {
    if 2 * across <= whole {
      touches_nearer_side(from, to, left, right, along, across, whole, radius, length)
    } else {
      touches_nearer_side(from, to, right, left, along, whole - across, whole, radius, length)
    }
  }
}

// The crossing is within a hop of a, and within a radius of p, which is the nearer side of the gap.
proof fn touches_nearer_side(
  a: Point,
  b: Point,
  p: Point,
  q: Point,
  along: Int,
  across: Int,
  whole: Int,
  radius: Size,
  length: Size,
) {
  require cross_at(a, b, p, q, along, across, whole), 2 * across <= whole
  require is_within(a, b, length), is_within(p, q, 2 * radius)
  claim is_within(a, p, radius + length)

  lengths_scale(a.x - b.x, a.y - b.y, length, along, whole * length)
  lengths_scale(q.x - p.x, q.y - p.y, 2 * radius, across, whole * radius)
  lengths_add(
    along * (a.x - b.x),
    along * (a.y - b.y),
    whole * length,
    across * (q.x - p.x),
    across * (q.y - p.y),
    whole * radius,
  )
  geometry.lengths_divide(a.x - p.x, a.y - p.y, radius + length, whole)
}
