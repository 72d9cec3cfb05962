import ./round { winning_line, winning_round }

test "an eight is perfect only with no mulligan" {
  var played = winning_round()
  expect verdict(played) == "Holed in a perfect eight!"
  (degrees, power) = winning_line[7]
  expect played.take_back() and played.play(Shot { bearing: F64(degrees), power })
  expect verdict(played) == "Holed!"
}
