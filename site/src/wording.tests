import ./round { drift, line_with_putt, round_of, winning_line, winning_round }

test "an eight is perfect only with no mulligan" {
  var played = winning_round()
  expect verdict(Score.of(played)) == "Holed in a perfect eight!"
  (degrees, power) = winning_line[7]
  expect played.undo_stroke() and played.play(Shot { bearing: F64(degrees), power })
  expect verdict(Score.of(played)) == "Holed!"
}

test "a match's result gives each side its own finish and mulligans" {
  (near, far) = (Score { centimeters: 130, mulligans: 5 }, Score { centimeters: 131, mulligans: 0 })
  expect match_result(far, near) == MatchResult {
    verdict: "1.31 m from the flag",
    outcome: "Your rival wins",
    rival: "Your rival finished 1.30 m away with 5 mulligans",
  }

  expect verdict(far) == "1.3 m from the flag"
}

test "a stroke is adrift only if it starts out of reach, and the putt's heading lasts to the end" {
  drifted = round_of(drift)
  expect List.filled_by(9, stage => heading(drifted, stage))
    == ["Ocean", "Gulf", "Adrift", "Adrift", "Adrift", "Adrift", "Adrift", "Adrift", "Adrift"]

  // This putt ends out of reach, but it didn't start so.
  missed = round_of(line_with_putt(250, 5))
  expect missed.is_out_of_reach()
  expect List.filled_by(9, stage => heading(missed, stage))
    == ["Ocean", "Gulf", "Bay", "Lagoon", "Inlet", "Cove", "Gully", "Rock pool", "Rock pool"]
}

test "after any turn from any bearing, the words give exactly the shot's bearing" {
  turn = each(-100, -5, -1, 0, 1, 5, 100)
  for from in 0..3600 {
    shot = Shot { bearing: F64(from) / 10.0, power: 68 }.adjusted(turn, 0)
    to = (from + turn + 3600) % 3600
    expect aim_text(shot) == "Bearing {to / 10}.{to % 10}°, power 68%"
    expect shot.bearing == "{to / 10}.{to % 10}".to_float()
  }
}

// What a reader takes a length such as "38 cm" or "1,234.5 m" to be.
fn centimeters_read(length: Str) -> F64 {
  (number, unit) = length.cut(' ')
  amount = number.replace(",", "").to_float() else panic("it starts with a number")
  (amount * if unit == "m" { 100.0 } else { 1.0 }).round()
}

test "the nearer of two finishes reads as nearer, and is exact only if it has to be" {
  start = each(38, 900, 99_900)
  for near in start..start + 200 {
    for far in near + 1..near + 110 {
      (nearer, farther) = (finish_text(near, far), finish_text(far, near))
      expect centimeters_read(nearer) < centimeters_read(farther)
      if length_text(near) == length_text(far) {
        expect (centimeters_read(nearer), centimeters_read(farther)) == (F64(near), F64(far))
      } else {
        expect (nearer, farther) == (length_text(near), length_text(far))
      }
    }

    expect finish_text(near, near) == length_text(near)
  }
}
