import test_tabs { css, wait }
import ./geometry { vector }
import ./player {
  color_at, is_pale, open_game, play, pull_back, readout, replay_lens, shows_ball, stroke_and_ball,
  wait_for_frames,
}
import ./round { winning_line }
import ./timeline

with test_tabs

test "the ball halves once a stroke down to the cup, and then the journey is replayed" {
  set_time_limit(180s)
  tab = open_game()
  var seen = List<Text>()
  for shot in winning_line {
    seen.push(readout(tab)[..3].join(", "))
    play(tab, [shot])
  }

  expect seen == [
    "Ocean, 1 of 8, 64 m", "Gulf, 2 of 8, 32 m", "Bay, 3 of 8, 16 m", "Lagoon, 4 of 8, 8 m",
    "Inlet, 5 of 8, 4 m", "Cove, 6 of 8, 2 m", "Gully, 7 of 8, 1 m", "Rock pool, 8 of 8, 50 cm",
  ]
  expect readout(tab) == ["Rock pool", "8 of 8", "25 cm", "0 cm"]
  expect tab.texts(css(".verdict h2")) == ["Holed in a perfect eight!"]
  played = round.winning_round()
  expect played.rolls.flat_map(rolled => rolled.banks).size == 7
  expect tab.has_text(css(".verdict p"), "afloat, 7 banks, 0 mulligans")

  // The replay winds back by itself, and then gives each stroke two seconds.
  wait(4500ms)
  for line in seen {
    expect readout(tab)[..3].join(", ") == line
    wait(2s)
  }

  expect readout(tab) == ["Rock pool", "8 of 8", "25 cm", "0 cm"]
  expect tab.is_visible("Play the replay")

  // Halfway through a stroke the view has closed in by the root of 2, and the ball hasn't shrunk.
  tab.type("Journey", "4.5")
  wait(1s)
  lens = replay_lens(played, 4.5)
  expect shows_ball(tab, lens.to_screen(timeline.pose_at(played, 4.5).position), 34.0)
}

test "a miss is replayed too, and the replay can be scrubbed, resumed and left" {
  set_time_limit(180s)
  tab = open_game()
  play(tab, List.filled(8, (180, 10)))

  // Each stroke goes 1.8 radii out to sea, and the radii add up to 63.75 m.
  expect tab.texts(css(".verdict p")) == ["115 m afloat, 0 banks, 0 mulligans"]
  laid = round.round_on(1).course
  to_flag = laid.tee().toward(laid.flag()) / 8192.0 - vector(0.0, 114.75)
  expect tab.texts(css(".verdict h2")) == ["{to_flag.length().to_fixed(0)} m from the flag"]

  tab.type("Journey", "3")
  play(tab, [(0, 100)])
  expect stroke_and_ball(tab) == ["4 of 8", "8 m"]
  tab.click("Play the replay")
  wait(2500ms)
  expect stroke_and_ball(tab) == ["5 of 8", "4 m"]
  tab.click("Pause the replay")
  wait(2500ms)
  expect stroke_and_ball(tab) == ["5 of 8", "4 m"]

  // The wake of the stroke before is still there, running north from this one's lie.
  tab.type("Journey", "4")
  wait(1s)
  drifted = round.round_of(round.drift)
  lens = replay_lens(drifted, 4.0)
  track = drifted.rolls[3].track
  in_wake = lens.to_screen(track.start().vector().mix(track.end().vector(), 0.25))
  expect is_pale(color_at(tab, in_wake))
  expect not is_pale(color_at(tab, in_wake + vector(12.0, 0.0)))

  tab.click("Mulligan")
  expect stroke_and_ball(tab) == ["8 of 8", "50 cm"] and not tab.is_visible("Journey")
  play(tab, [(180, 10)])
  expect tab.texts(css(".verdict p")) == ["115 m afloat, 0 banks, 1 mulligan"]
  tab.click("Start over")
  expect stroke_and_ball(tab) == ["1 of 8", "64 m"]
}

test "with reduced motion, the replay waits to be asked for" {
  set_time_limit(180s)
  tab = open_game()
  tab.set_reduced_motion(true)
  play(tab, List.filled(8, (180, 10)))
  wait(4s)
  expect tab.value("Journey") == "8"
  tab.click("Play the replay")
  wait(3s)
  expect stroke_and_ball(tab) == ["1 of 8", "64 m"]
  tab.click("Play hole 2")
  wait(1s)
  expect tab.address() == "/?hole=2" and not tab.is_visible("Journey")
}

test "a mulligan while the putt rolls starts no replay, and the last hole offers no next one" {
  set_time_limit(180s)
  tab = open_game(address: "/?hole=999")
  play(tab, List.filled(7, (180, 10)))
  pull_back(tab, 180, 10)
  expect tab.stored(:local, "scorecard") is none
  tab.pointer_up()
  saved = tab.stored(:local, "scorecard")
  expect saved is not none
  wait_for_frames(2)
  tab.click("Mulligan")
  wait(3s)
  expect stroke_and_ball(tab) == ["8 of 8", "50 cm"] and not tab.is_visible("Journey")

  // The same finish after a mulligan is no better.
  play(tab, [(180, 10)])
  expect tab.stored(:local, "scorecard") == saved
  expect tab.texts(css(".dock .row button")) == ["Mulligan", "Start over"]
}

test "drives out to sea are headed Adrift, in play and in the replay" {
  set_time_limit(180s)
  tab = open_game()
  pull_back(tab, 180, 100)
  tab.pointer_up()
  wait(1s)
  expect readout(tab)[0] == "Ocean"
  wait(3s)
  play(tab, List.filled(6, (180, 100)))
  expect readout(tab) == ["Adrift", "8 of 8", "50 cm", "1,451 m"]
  play(tab, [(180, 100)])
  for (moment, heading) in [("0.9", "Ocean"), ("1", "Adrift"), ("8", "Adrift")] {
    tab.type("Journey", moment)
    expect readout(tab)[0] == heading
  }

  tab.click("Start over")
  expect readout(tab)[0] == "Ocean"
}
