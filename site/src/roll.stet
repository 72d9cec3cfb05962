// What happens to a ball that's been struck. It glides straight, slows steadily, and banks off
// whichever point of land it meets, so a large ball skims over coves that would trap a small one.
import ./ball { Shot, reach_of }
import ./geometry { Point, Vector, distance }
import ./track { Track }

// The ball banks once it's within this part of its radius from land.
const contact_parts = 32

// A head-on bank costs this share of the distance that's left, and a glancing one costs less.
const bank_loss = 0.3
const seconds_at_full_power = 2.6

// A ball that's wedged in a crack stops here, however little each hop has moved it.
const max_hops = 600

// The whirlpool catches a ball that would otherwise go on for no more than this many radii.
const catching_radii = 6.0

pub data Whirlpool { center: Point, radius: Size }

// `rebound` is the ball's new heading, and `force` is from 0 to 1.
pub data Bank { shore: Point, rebound: Vector, seconds: F64, force: F64 }

// `times` has the second at which the ball reaches each point of its track.
pub data Roll { track: Track, times: List<F64>, banks: List<Bank> }

data Glide { heading: Vector, remaining: F64, seconds: F64 = 0.0 }

// `closing` is the share of the ball's speed that's toward the shore.
data Contact { shore: Point, outward: Vector, closing: F64 }

pub fn strike(
  take from: Track,
  shot: Shot,
  whirlpool: Whirlpool? = none,
  stops_at_land: Bool = false,
) -> Roll {
  claim result.track.radius == old from.radius and result.track.start() == old from.start()
  claim if old from.points.size == 1 { result.times.size == result.track.points.size }

  var glide = Glide { heading: shot.heading(), remaining: shot.length(from.radius) }
  var rolled = Roll { track: from, times: [0.0], banks: [] }
  for _ in 0..max_hops {
    step = if whirlpool is some(pool) and glide.is_caught(rolled.track, pool) {
      glide.sink(rolled.track, pool.center)
    } else {
      if glide.bank(rolled.track) is some(bank) {
        rolled.banks.push(bank)
        if stops_at_land { break }
      }

      glide.advance(rolled.track)
    }

    next = step else break
    if not rolled.track.hop(next) { break }
    rolled.times.push(glide.seconds)
  }

  rolled
}

fn Glide.is_caught(self, way: Track, pool: Whirlpool) -> Bool {
  distance(way.end(), pool.center) <= F64(pool.radius)
    and @remaining <= catching_radii * F64(way.radius)
}

// The land that the ball is running into, if there's any.
fn Glide.contact(self, way: Track) -> Contact? {
  shore = try way.shore
  if way.room > way.radius / contact_parts { return none }
  outward = shore.toward(way.end()).normalize_or_zero()
  closing = -@heading.dot(outward)
  if closing <= 0.0 { return none }
  Contact { shore, outward, closing }
}

fn Glide.bank(edit self, way: Track) -> Bank? {
  Contact { shore, outward, closing } = try @contact(way)
  force = closing * (@remaining / reach_of(way.radius)).sqrt()
  @heading += outward * (2.0 * closing)
  @remaining *= 1.0 - bank_loss * closing
  Bank { shore, rebound: @heading, seconds: @seconds, force }
}

// Gives the end of the next hop, or none if the ball has stopped.
fn Glide.advance(edit self, way: Track) -> Point? {
  next = @next_point(way)
  if next == way.end() { return none }
  @slow_to(max(@remaining - distance(way.end(), next), 0.0), way.radius)
  next
}

// The same for a ball that's been caught. It slides round any land that's in its way, since a bank
// would only be pulled back to the same shore, and it stops once it can get no nearer.
fn Glide.sink(edit self, way: Track, center: Point) -> Point? {
  @heading = way.end().toward(center).normalize_or_zero()
  @remaining = distance(way.end(), center)
  if @contact(way) is some(met) {
    @heading = (@heading + met.outward * met.closing).normalize_or_zero()
  }

  next = @next_point(way)
  if distance(next, center) >= @remaining { return none }
  @slow_to(distance(next, center), way.radius)
  next
}

// Some room is kept back, or a ball that had reached the shore would have none to leave it by.
fn Glide.next_point(self, way: Track) -> Point {
  way.end().moved(@heading * min(@remaining, F64(way.room) * 0.8))
}

fn Glide.slow_to(edit self, remaining: F64, radius: Size) {
  before = @seconds_to_stop(radius)
  @remaining = remaining
  @seconds += before - @seconds_to_stop(radius)
}

fn Glide.seconds_to_stop(self, radius: Size) -> F64 {
  seconds_at_full_power * (@remaining / reach_of(radius)).sqrt()
}

pub fn Roll.duration(self) -> F64 { @times[@times.size - 1] }

// How many of the track's points the ball has reached by this time.
pub fn Roll.points_reached(self, seconds: F64) -> Int {
  max(@times.partition_point(time => time <= seconds), 1)
}

pub fn Roll.position_at(self, seconds: F64) -> Vector {
  next = @points_reached(seconds)
  if next == @times.size { return @track.end().vector() }
  share = max(seconds - @times[next - 1], 0.0) / (@times[next] - @times[next - 1])
  @track.points[next - 1].vector().mix(@track.points[next].vector(), share)
}
