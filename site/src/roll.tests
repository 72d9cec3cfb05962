import ./architect
import ./ball { Bearing, Power, Stage, radius_at }
import ./sounding { nearest_land }

const ocean = Point { x: 0, y: 90_000_000 }

fn afloat(at: Point, radius: Size) -> Track {
  Track.launch(at, radius, radius / 2) else panic("the ball doesn't fit there")
}

// Where a ball that's pushed north from the ocean first touches land.
fn landfall(x: Int, radius: Size) -> Point {
  var way = Track.launch(Point { ..ocean, x }, radius, 4_000_000) else panic("land")
  while way.room > 0 { _ = way.hop(Point { x, y: way.end().y - way.room }) }

  way.end()
}

// A ball that's a quarter of its radius from land.
pub fn off_shore(x: Int, radius: Size) -> Track { afloat(landfall(x, radius + radius / 4), radius) }

test "in open water, half power goes nine radii along the bearing" {
  (bearing, dx, dy) = each((0.0, 0, -9000), (90.0, 9000, 0), (180.0, 0, 9000), (270.0, -9000, 0))
  rolled = strike(afloat(ocean, 1000), Shot { bearing, power: 50 })
  expect distance(rolled.track.end(), Point { x: dx, y: ocean.y + dy }) <= 1.0
  expect rolled.banks.is_empty()
}

test "the ball slows steadily, so it's three quarters of the way at half time" {
  rolled = strike(afloat(ocean, 1000), Shot { bearing: 90.0, power: 100 })
  expect rolled.duration().is_near(2.6, 0.03)
  expect rolled.position_at(0.0).x == 0.0
  expect (rolled.position_at(1.3).x - 13_500.0).abs() < 10.0
  expect rolled.position_at(9.0) == rolled.track.end().vector()
}

test "a ball that's struck straight at the shore comes straight back" {
  from = off_shore(each(0, 7_000_000, -31_000_000), radius_at(each(0, 4, 7)))
  shore = from.shore else panic("the shore is in sight")
  shot = Shot { bearing: ball.bearing_of(from.end().toward(shore)), power: 3 }
  rolled = strike(from, shot)
  expect rolled.banks.map(bank => bank.shore) == [shore]

  // It has 0.54 radii to go, uses about 0.24 on the way in, and comes back 70% of the rest.
  left_over = distance(rolled.track.end(), shore) / F64(from.radius) - 1.0
  expect (left_over - 0.22).abs() < 0.01
}

test "the ball is never shown on land, even between hops" (
  x: i32,
  stage: Stage,
  degrees: u16,
  power: Power,
) {
  radius = radius_at(stage)
  rolled = strike(off_shore(x, radius), Shot { bearing: F64(degrees % 360), power })
  for tenth in 0..=10 {
    shown = Point { x: 0, y: 0 }.moved(rolled.position_at(rolled.duration() * F64(tenth) / 10.0))

    // Rounding to a Point moves it by less than 2 units.
    expect nearest_land(shown, radius - 2) is none
  }
}

// The proof that a round which is out of reach is lost depends on this.
test "however it banks, a ball goes no further than its power allows" (
  x: i32,
  stage: Stage,
  tenths: u16,
  power: Power,
) {
  radius = radius_at(stage)
  shot = Shot { bearing: F64(tenths % 3600) / 10.0, power }
  for from in [off_shore(x, radius), afloat(ocean, radius)] {
    rolled = strike(from, shot)
    expect rolled.track.length() <= F64(18 * radius * power) / 100.0 + 1e-6

    // A whirlpool that's just too far ahead makes no difference.
    center = from.end().moved(shot.heading() * (F64(18 * radius * power) / 100.0 + 3076.0))
    expect strike(from, shot, whirlpool: Whirlpool { center, radius: 3072 }) == rolled
  }
}

test "the whirlpool draws in a slow ball, and lets a fast or a wide one go by" {
  whirlpool = Whirlpool { center: Point { x: 5000, y: ocean.y + 800 }, radius: 1500 }
  (bearing, power, is_caught) =
    each((90.0, 40, true), (90.0, 70, false), (80.0, 40, false), (90.0, 15, false))
  rolled = strike(afloat(ocean, 1000), Shot { bearing, power }, whirlpool: whirlpool)
  expect (distance(rolled.track.end(), whirlpool.center) < 2.0) == is_caught
}

test "a putt at a flag that's hard by the shore sinks without rattling" {
  laid = architect.course_of(293)
  from = afloat(Point { x: 5_037_027_807, y: 1_908_313 }, radius_at(7))
  rolled = strike(from, Shot { bearing: 248.0, power: 47 }, whirlpool: laid.cup())
  expect rolled.duration() < 3.0 and rolled.banks.size < 10
  expect distance(rolled.track.end(), laid.flag()) < 82.0
}

test "a putt that's caught behind a headland is drawn round it to the flag" {
  laid = architect.course_of(166)
  from = afloat(Point { x: 2_901_456_222, y: 2_851_905 }, radius_at(7))
  rolled = strike(from, Shot { bearing: 220.0, power: 37 }, whirlpool: laid.cup())
  expect distance(rolled.track.end(), laid.flag()) < 2.0
}

test "however near the shore the flag is, a slow putt that gets to the whirlpool soon ends in it" (
  x: i32,
  spare: u8,
  tenths: i16,
  power: Power,
) {
  radius = radius_at(7)
  pool = Whirlpool { center: landfall(x, radius + spare), radius: 3072 }
  from = afloat(Point { x, y: pool.center.y + 2 * radius }, radius)
  shot = Shot { bearing: ball.bearing_at(Int(tenths % 641).floor_mod(3600)), power }
  rolled = strike(from, shot, whirlpool: pool)

  // The longest glide takes 2.6 seconds, and one from the rim to the flag takes 0.75.
  expect rolled.duration() < 3.4

  // A third of full power goes six radii, which is slow enough to be caught.
  if power <= 33
      and rolled.track.points.find_where(at => distance(at, pool.center) <= 3072.0) is some(entry) {
    expect rolled.track.points[entry..].all(at => distance(at, pool.center) <= 3072.0)
    expect rolled.banks.all(bank => bank.seconds < rolled.times[entry])
  }
}
