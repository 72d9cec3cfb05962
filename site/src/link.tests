import ./geometry { vector }
import ./pull
import ./round { round_of, round_on, winning_line }

pub const line_shots = "351x23_30x68_324x39_1x69_101x21_18x32_346x31_70x29"
pub const drift_shots = "180x10_180x10_180x10_180x10_180x10_180x10_180x10_180x10"

test "a journey is written as its shots and then its mulligans" {
  var journey = Journey.of(round_of(winning_line, mulligans: 1))
  expect "{journey.watch_address(1)}" == "?hole=1&watch={line_shots}_1m"
  expect "{journey.rival_address(999)}" == "?hole=999&rival={line_shots}_1m"
  journey.shots[0] = Shot { bearing: 180.5, power: 100 }
  journey.shots[1] = Shot { bearing: 0.0, power: 1 }
  journey.shots[2] = Shot { bearing: 15.2, power: 40 }
  journey.shots[3] = Shot { bearing: 359.9, power: 9 }
  expect journey.text().starts_with("180.5x100_0x1_15.2x40_359.9x9_101x21_")
}

test "every shot that can be aimed reads back" {
  set_time_limit(120s)
  for tenths in 0..3600 {
    for power in 1..=100 {
      shot = Shot { bearing: F64(tenths) / 10.0, power }
      expect read_shot(spell_shot(shot)) == shot
    }
  }
}

test "a link from when shots were aimed in half degrees has the same spelling and shots" {
  for halves in 0..720 {
    text = "{halves / 2}{if halves % 2 == 0 { "" } else { ".5" }}x23"
    shot = Shot { bearing: F64(halves) * 0.5, power: 23 }
    expect read_shot(text) == shot and spell_shot(shot) == text
  }
}

test "a link gives the very round that was played" (pulls: [(i8, i8); 8], mulligans: Size) {
  var played = round.round_at_sea(0)
  for (x, y) in pulls {
    pulled = pull.shot_for(vector(F64(x), F64(y)), vector(390.0, 800.0))
    expect played.play(pulled else Shot { bearing: 359.5, power: 1 })
  }

  played = Round.replayed(played.course, played.shots, mulligans)
  expect read("1", Journey.of(played).text(), none) is :watch(journey)
    and journey.played_on(played.course) == played
}

test "only watch counts, even if it's damaged" {
  (good, other) = ("{line_shots}_0m", "{drift_shots}_3m")
  expect read("1", good, other) == :watch(Journey.of(round_of(winning_line)))
  expect read("999", none, other) == :rival(Journey.of(round_of(round.drift, mulligans: 3)))
  expect read("1", good, "eagle") is :watch(_) and read("1", "", good) == :damaged
  expect read("eagle", none, none) == :plain and read(none, none, none) == :plain
}

test "a journey that Share couldn't have written is damaged" {
  good = "{line_shots}_0m"
  first_shots = [
    "360x23", "360.5x23", "351.25x23", "351.0x23", "351.50x23", "351.x23", ".5x23", "-0x23",
    "-1x23", "+351x23", "0351x23", "3e2x23", "351x0", "351x101", "351x023", "351x23.0", "351X23",
    "351x", "351", "351x23x1", " 351x23", "", "351x23_351x23", "360.1x23", "351.10x23",
    "351.01x23", "351.-1x23", "351.+1x23", "351.1.1x23", "351,1x23", "-0.1x23",
  ]
  counts = ["0", "m", "00m", "-1m", "-0m", "+1m", "1.5m", "0M", "0mm", "0m_", "0m ", "1,000m"]
  texts = first_shots.map(shot => good.replace("351x23", shot))
    + counts.map(count => "{line_shots}_{count}")
    + [good.replace("351x23_", ""), line_shots, "{line_shots}_{"9".repeat(30)}m", ""]
  for text in texts {
    expect read("1", text, none) == :damaged and read("1", none, text) == :damaged
  }

  for hole in ["0", "1000", "01", "+1", "1.0", "", "eagle"] {
    expect read(hole, good, none) == :damaged and read(hole, none, good) == :damaged
  }

  expect read(none, good, none) == :damaged
}
