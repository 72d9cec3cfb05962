import ./ball { Shot }
import ./round { round_at_sea, round_on, winning_round }

pub fn is_mown(stripes: Stripes, point: Point) -> Bool {
  column = (point.x - stripes.north_west.x) * side / stripes.width
  row = (point.y - stripes.north_west.y) * side / stripes.width
  stripes.pixels[(row * side + column) * 4 + 3] > 0
}

test "the rock pool becomes fairway only when the ball is small enough" {
  played = winning_round()
  flag = played.course.flag()
  for stage in 0..4 {
    expect not is_mown(mow(played.rolls[stage].track.start(), stage), flag)
  }

  expect is_mown(mow(played.rolls[7].track.start(), 7), flag)
}

test "each stroke stays on the fairway that was shown for it" {
  for stage, rolled in winning_round().rolls {
    stripes = mow(rolled.track.start(), stage)
    expect rolled.track.points.all(point => is_mown(stripes, point))
  }
}

test "the stripes don't steer round a rock that isn't there" {
  // The survey has land here, and yet the ball rolls over it.
  (played, place) = (round_on(85), Point { x: 1_555_283_968, y: 17_547_264 })
  rolled = played.try_out(Shot { bearing: 354.0, power: 86 })
  expect rolled.track.points.any(at => geometry.distance(at, place) < 0.7 * F64(played.radius))
  expect is_mown(mow(played.position, 0), place)
}

test "no line closes the open sea where the ball's reach ends" {
  stripes = mow(round_at_sea(0).position, 0)
  expect stripes.pixels.chunks(4).all(pixel => F64(pixel[3]) <= light_ink.opacity)
}
