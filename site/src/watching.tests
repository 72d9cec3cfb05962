import test_tabs { BrowserTab, wait }
import ./link { drift_shots, line_shots }
import ./player {
  follow, go, open_game, play, pull_back, readout, replay_lens, resume_round, shows_ball, status,
  stroke_and_ball, tee_advice,
}
import ./round { round_of, winning_line, winning_round }
import ./timeline

with test_tabs

const damage = "That link is damaged."

fn readout_at(tab: BrowserTab, moment: Str) -> List<Text> {
  tab.type("Journey", moment)
  readout(tab)
}

test "a link plays its journey from the tee, and nothing can be played or kept meanwhile" {
  set_time_limit(180s)
  tab = open_game()
  go(tab, "/?hole=1&watch={line_shots}_1m")
  expect status(tab) == "Holed! Shared journey 401 m afloat, 7 banks, 1 mulligan"
  expect stroke_and_ball(tab) == ["1 of 8", "64 m"]
  wait(2s)
  expect stroke_and_ball(tab) == ["2 of 8", "32 m"]
  expect not tab.is_visible("Mulligan") and not tab.is_visible("Start over")

  expect readout_at(tab, "3") == ["Lagoon", "4 of 8", "8 m", "33 m"]
  for key in ["m", "f", "space", "escape"] { tab.press(key) }

  play(tab, [(180, 10)])
  for key in ["up", "space"] { tab.press(key) }

  wait(1s)
  expect readout(tab) == ["Lagoon", "4 of 8", "8 m", "33 m"] and tab.value("Journey") == "3"
  played = winning_round()
  lens = replay_lens(played, 3.0)
  expect shows_ball(tab, lens.to_screen(timeline.pose_at(played, 3.0).position), 24.0)

  tab.click("Play the replay")
  wait(11s)
  expect readout(tab) == ["Rock pool", "8 of 8", "25 cm", "0 cm"]
  expect tab.stored_keys(:local).is_empty()
  go(tab, "/?hole=1")
  expect readout(tab) == ["Ocean", "1 of 8", "64 m", "308 m"] and tab.is_disabled("Start over")
}

test "with reduced motion, a link waits on the tee" {
  tab = open_game()
  tab.set_reduced_motion(true)
  go(tab, "/?hole=1&watch={line_shots}_0m")
  wait(3s)
  expect tab.value("Journey") == "0"
  tab.click("Play the replay")
  wait(2500ms)
  expect stroke_and_ball(tab) == ["2 of 8", "32 m"]
}

test "a watched journey is adrift from the first stroke that starts out of reach" {
  tab = open_game(address: "/?hole=1&watch={drift_shots}_0m")
  expect readout_at(tab, "1") == ["Gulf", "2 of 8", "32 m", "366 m"]
  expect readout_at(tab, "2") == ["Adrift", "3 of 8", "16 m", "394 m"]
  expect readout_at(tab, "8")[0] == "Adrift"
  go(tab, "/?hole=1&watch={line_shots.replace("70x29", "250x5")}_0m")
  expect readout_at(tab, "8") == ["Rock pool", "8 of 8", "25 cm", "1.5 m"]
}

test "a damaged link says so, and opens the round that was left" {
  set_time_limit(180s)
  tab = open_game()
  play(tab, winning_line[..2])
  good = "{line_shots}_0m"
  journeys = [good.replace("351x23_", ""), "351x23_{good}", "{line_shots}_0"].list()
    + ["360x23", "351.25x23", "351x0", "351x101"].map(shot => good.replace("351x23", shot))
  for name in ["watch", "rival"] {
    queries = journeys.map(text => "hole=1&{name}={text}")
    for query in queries + ["hole=1000&{name}={good}", "{name}={good}", "hole=1&{name}"] {
      go(tab, "/?{query}")
      expect tab.is_visible(damage) and tab.is_visible("Hole 1")
      expect readout(tab) == ["Bay", "3 of 8", "16 m", "81 m"]
    }
  }

  go(tab, "/?hole=1&watch={good}&from=chat")
  expect tab.is_visible("Shared journey") and not tab.is_visible(damage)
}

test "the damage is told beside the advice, until a stroke is played or the hole is left" {
  set_time_limit(180s)
  tab = open_game()
  resume_round(tab, round_of([(180, 100)], hole: 2))
  go(tab, "/?hole=2&watch=eagle")
  expect status(tab) == "{damage} The flag is out of reach now. Take a mulligan?"
  tab.click("Mulligan")
  tab.click("Start over")
  pull_back(tab, 90, 50)
  expect status(tab) == "{damage} Bearing 90.0°, power 50%"
  tab.pointer_up()
  expect not tab.is_visible(damage)
  tab.click("Mulligan")
  expect not tab.is_visible(damage)

  go(tab, "/?hole=2&watch=eagle")
  expect tab.is_visible(damage)
  follow(tab, "Next hole")
  expect status(tab) == tee_advice
}
