import test_tabs { BrowserTab, css }
import ./link { drift_shots, line_shots }
import ./player {
  card_rows, follow, go, open_game, play, press_keys, press_share, pull_back, readout, reload,
  status, usual_advice, wait_for_hole,
}
import ./round { drift, line_with_putt, winning_line }

with test_tabs

fn outcome_on(tab: BrowserTab) -> List<Text> { tab.texts(css(".verdict strong, .verdict .rival")) }

test "a match resumes my round, outlasts a mulligan and a reload, and ends at another hole" {
  set_time_limit(180s)
  tab = open_game()
  play(tab, winning_line[..3])
  go(tab, "/?hole=1&watch={drift_shots}_0m")
  expect tab.is_visible("423 m from the flag") and not tab.is_visible("Rival")
  follow(tab, "Play against it")
  expect tab.address() == "/?hole=1&rival={drift_shots}_0m" and tab.is_visible("Rival")
  expect readout(tab) == ["Lagoon", "4 of 8", "8 m", "33 m", "409 m"]
  tab.click("Mulligan")
  reload(tab)
  expect readout(tab) == ["Bay", "3 of 8", "16 m", "81 m", "394 m"]

  play(tab, winning_line[2..])
  expect tab.is_visible("Holed!")
  expect outcome_on(tab) == ["You win", "Your rival finished 423 m away with 0 mulligans"]
  tab.type("Journey", "3")
  expect readout(tab) == ["Lagoon", "4 of 8", "8 m", "33 m", "409 m"]
  expect press_share(tab) == "/?hole=1&watch={line_shots}_1m"
  expect card_rows(tab) == ["Hole 1 Holed 1 Watch"]
  follow(tab, "Play hole 2")
  expect tab.address() == "/?hole=2" and readout(tab).size == 4
}

test "Back returns to watching, even while a ball rolls, and my round waits" {
  tab = open_game(address: "/?hole=1&rival={line_shots}_0m&watch={drift_shots}_0m")
  expect tab.is_visible("423 m from the flag") and not tab.is_visible("Rival")
  follow(tab, "Play against it")
  pull_back(tab, 351, 23)
  tab.pointer_up()
  kept = tab.stored(:local, "round/1")
  tab.back()
  wait_for_hole()
  expect tab.is_visible("Shared journey") and not tab.is_visible("Rival")
  tab.press("m")
  expect tab.stored(:local, "round/1") == kept and tab.stored_keys(:local) == ["round/1"]
  tab.forward()
  wait_for_hole()
  expect readout(tab) == ["Gulf", "2 of 8", "32 m", "181 m", "366 m"]
}

test "the scorecard's link to this hole ends a match, and Back brings the rival again" {
  set_time_limit(180s)
  tab = open_game(address: "/?hole=1&rival={line_shots}_0m")
  tab.store(:local, "scorecard", `{"best":[[1,{"centimeters":151,"mulligans":0}]]}`)
  play(tab, winning_line[..2])
  expect readout(tab) == ["Bay", "3 of 8", "16 m", "81 m", "81 m"]
  tab.click("Scorecard")
  follow(tab, css("a", text: "Hole 1"))
  expect tab.address() == "/?hole=1" and readout(tab) == ["Bay", "3 of 8", "16 m", "81 m"]
  tab.back()
  wait_for_hole()
  expect readout(tab) == ["Bay", "3 of 8", "16 m", "81 m", "81 m"]
}

test "a look at the flag in a match moves neither ball, whatever keys are pressed" {
  set_time_limit(180s)
  tab = open_game(address: "/?hole=1&rival={drift_shots}_0m")
  play(tab, winning_line[..2])
  tab.press("f")
  expect status(tab) == "This is the rock pool. Press the map to go back."
  expect readout(tab) == ["Bay", "3 of 8", "16 m", "81 m", "394 m"]
  press_keys(tab, ["up", "space", "f"])
  expect readout(tab) == ["Bay", "3 of 8", "16 m", "81 m", "394 m"] and status(tab) == usual_advice
}

test "fewer mulligans beat an equal finish but not a nearer one, and Start over keeps the rival" {
  set_time_limit(180s)
  tab = open_game(address: "/?hole=1&rival={line_shots}_2m")
  play(tab, winning_line)
  expect outcome_on(tab) == ["You win", "Your rival holed out with 2 mulligans"]
  tab.click("Start over")
  expect readout(tab)[3..] == ["308 m", "308 m"]
  play(tab, line_with_putt(250, 5))
  expect outcome_on(tab)[0] == "Your rival wins"
}

test "equal scores tie, until a mulligan is taken" {
  set_time_limit(180s)
  tab = open_game(address: "/?hole=1&rival={line_shots}_0m")
  play(tab, winning_line)
  expect outcome_on(tab) == ["A tie", "Your rival holed out with 0 mulligans"]
  tab.click("Mulligan")
  expect readout(tab)[3..] == ["1.3 m", "1.3 m"]
  play(tab, winning_line[7..])
  expect outcome_on(tab)[0] == "Your rival wins"
}

test "two centimeters decide a match, and its result shows them" {
  set_time_limit(180s)
  tab = open_game(address: "/?hole=1&rival=180.5{drift_shots[3..]}_0m")
  play(tab, drift)
  expect status(tab)
    == "422.72 m from the flag You win 115 m afloat, 0 banks, 0 mulligans"
      + " Your rival finished 422.74 m away with 0 mulligans"
}

test "finishes that would read the same are given to the centimeter, and no others are" {
  set_time_limit(180s)
  tab = open_game(address: "/?hole=1&rival={line_shots.replace("70x29", "180x1")}_5m")
  play(tab, line_with_putt(200, 1))
  expect tab.is_visible("1.31 m from the flag")
  expect outcome_on(tab) == ["Your rival wins", "Your rival finished 1.30 m away with 5 mulligans"]
  expect card_rows(tab) == ["Hole 1 1.3 m away 0 Watch"]
  for (putt, finish, winner) in [
    ((180, 1), "1.3", "You win"), ((250, 5), "1.5", "Your rival wins"),
  ] {
    tab.click("Mulligan")
    play(tab, [putt])
    expect tab.is_visible("{finish} m from the flag")
    expect outcome_on(tab) == [winner, "Your rival finished 1.3 m away with 5 mulligans"]
  }
}

test "a close match that ends far out is shown whole on a small phone" {
  set_time_limit(180s)
  tab = open_game(address: "/?hole=1&rival={"180x10_".repeat(7)}180x12_0m", has_touch: true)
  play(tab, drift)
  tab.resize(320, 568)
  expect tab.is_visible("422.72 m from the flag") and readout(tab)[3..] == ["423 m", "423 m"]
  expect outcome_on(tab) == ["You win", "Your rival finished 422.81 m away with 0 mulligans"]
  expect not tab.overflows_horizontally(css(".verdict, .verdict *"))
}

test "a rival that holes out leaves nothing on my scorecard" {
  set_time_limit(180s)
  tab = open_game(address: "/?hole=1&rival={line_shots}_0m")
  expect tab.stored_keys(:local).is_empty()
  play(tab, drift)
  expect readout(tab) == ["Adrift", "8 of 8", "25 cm", "423 m", "0 cm"]
  expect card_rows(tab) == ["Hole 1 423 m away 0 Watch"]
}
