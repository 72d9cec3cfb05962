import ./round { winning_round }

test "the ball keeps its size while it rolls, and halves where it stops" {
  played = winning_round()
  for stage, rolled in played.rolls {
    (rolling, halving) = (pose_at(played, F64(stage) + 0.7), pose_at(played, F64(stage) + 0.9))
    expect rolling.radius() == F64(rolled.track.radius)
    expect halving.position == rolled.track.end().vector()
    expect rolling.radius() / 2.0 < halving.radius() < rolling.radius()
    expect pose_at(played, F64(stage + 1)).radius() == rolling.radius() / 2.0
  }
}

test "a stroke is shown for as long as it rolls and halves, and then play waits" {
  played = winning_round(strokes: 1)
  var progress = 0.0, seconds = 0.0
  while progress < 1.0 {
    progress = progress_after(played, progress, 0.01)
    seconds += 0.01
  }

  expect (seconds - played.rolls[0].duration() - 0.6).abs() < 0.03
  expect progress_after(played, progress, 5.0) == 1.0
}
