import ./round { winning_round }

fn is_mown(stripes: Stripes, point: Point) -> Bool {
  column = (point.x - stripes.north_west.x) * side / stripes.width
  row = (point.y - stripes.north_west.y) * side / stripes.width
  stripes.pixels[(row * side + column) * 4 + 3] > 0
}

test "the rock pool becomes fairway only when the ball is small enough" {
  played = winning_round()
  flag = played.course.flag()
  for stage in 0..4 {
    expect not is_mown(mow(played.rolls[stage].track.start(), stage), flag)
  }

  expect is_mown(mow(played.rolls[7].track.start(), 7), flag)
}

test "each stroke stays on the fairway that was shown for it" {
  for stage, rolled in winning_round().rolls {
    stripes = mow(rolled.track.start(), stage)
    expect rolled.track.points.all(point => is_mown(stripes, point))
  }
}
