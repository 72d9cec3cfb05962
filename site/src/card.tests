import ./round { played_east, round_at_sea }

// A round that ends this many units north of the flag, after a mulligan for each extra drive.
fn finished(hole: Hole, short: Int, mulligans: Int) -> Round {
  var played = round_at_sea(9 * 522_240, south: short, hole: hole)
  for _ in 0..mulligans {
    played = played_east(played, 1, 100)
    _ = played.undo_stroke()
  }

  played_east(played, 8, 50)
}

test "a score is the distance left in centimeters, or 0 in the cup" {
  (short, centimeters) = each((3070, 0), (3074, 38), (8192, 100), (81_970, 1001))
  expect Score.of(finished(1, short, 2)) == Score { centimeters, mulligans: 2 }
}

test "nearer beats fewer mulligans, which only break a tie" {
  var card = Card {}
  for (hole, short, mulligans, centimeters, kept_mulligans) in [
    (40, 16_384, 0, 200, 0), (40, 8192, 2, 100, 2), (999, 0, 3, 0, 3), (40, 16_384, 0, 100, 2),
    (40, 8192, 1, 100, 1), (40, 8192, 3, 100, 1),
  ] {
    card.record(finished(hole, short, mulligans))
    expect card.best.get(hole) == Score { centimeters, mulligans: kept_mulligans }
  }

  expect card.best.keys() == [40, 999]
}
