import test_tabs { BrowserTab, css, wait }
import ./link { drift_shots }
import ./player {
  canvas, color_at, go, is_pale, open_game, play, press_keys, press_share, pull_back, readout,
  resting_lens, resume_round, status, tee_advice, usual_advice, wait_for_frames, wait_for_hole,
  wait_for_stroke,
}
import ./round { line_with_putt, winning_line, winning_round }

with test_tabs

fn press_space(tab: BrowserTab) {
  tab.press("space")
  wait_for_stroke()
}

test "M lines up the shot with its preview, and Space plays it again, once" {
  set_time_limit(180s)
  tab = open_game()
  play(tab, winning_line[..2])
  tab.press("m")
  wait(4s)
  expect readout(tab) == ["Gulf", "2 of 8", "32 m", "181 m"]
  expect status(tab) == "Bearing 30.0°, power 68%"

  played = winning_round(strokes: 1)
  tried = played.try_out(Shot { bearing: 30.0, power: 68 }, stops_at_land: true)
  outward = tried.banks[0].shore.toward(tried.track.end()).normalize_or_zero()
  on_ring = resting_lens(played).to_screen(tried.track.end().vector()) + outward * 24.0
  expect is_pale(color_at(tab, on_ring))
  for _ in 0..2 {
    press_space(tab)
    expect readout(tab) == ["Bay", "3 of 8", "16 m", "81 m"]
  }

  press_keys(tab, ["m", "escape"])
  wait(4s)
  expect not is_pale(color_at(tab, on_ring))
}

test "A and D nudge a shot that's handed back, and a nudged round is resumed" {
  set_time_limit(180s)
  tab = open_game()
  play(tab, winning_line[..2])
  tab.click("Mulligan")
  tab.press("d")
  expect status(tab) == "Bearing 30.1°, power 68%"
  press_space(tab)
  expect readout(tab)[3] == "115 m"
  press_keys(tab, ["m", "a", "a"])
  expect status(tab) == "Bearing 29.9°, power 68%"
  press_space(tab)
  expect readout(tab)[3] == "80 m"

  go(tab, "/")
  expect readout(tab) == ["Bay", "3 of 8", "16 m", "80 m"] and status(tab) == usual_advice
  tab.press("m")
  expect status(tab) == "Bearing 29.9°, power 68%"
}

test "nudges and arrows add up exactly, and lead back to the shot that they left" {
  set_time_limit(180s)
  tab = open_game()
  play(tab, winning_line[..2])
  press_keys(tab, ["m", "d", "d", "right"])
  expect status(tab) == "Bearing 30.7°, power 68%"
  press_space(tab)
  expect readout(tab)[3] == "105 m"
  press_keys(tab, ["m", "a", "a", "a", "a", "a", "a", "a"])
  press_space(tab)
  expect readout(tab)[3] == "81 m"
}

test "M on the tee changes no aim, a rolling ball's shot is handed back, and A crosses north" {
  tab = open_game()
  tab.press("m")
  expect status(tab) == tee_advice
  for key in ["d", "m"] {
    tab.press(key)
    expect status(tab) == "Bearing 351.1°, power 20%"
  }

  pull_back(tab, 0, 10)
  tab.pointer_up()
  wait_for_frames(1)
  press_keys(tab, ["a", "d", "d"])
  expect status(tab) == "The ball halves when it stops."
  tab.press("m")
  expect status(tab) == "Bearing 0.0°, power 10%"
  expect readout(tab) == ["Ocean", "1 of 8", "64 m", "308 m"]
  tab.press("a")
  expect status(tab) == "Bearing 359.9°, power 10%"
  press_keys(tab, ["d", "d"])
  expect status(tab) == "Bearing 0.1°, power 10%"
}

test "a putt that misses is nudged into the cup, and its link and the card show that putt" {
  set_time_limit(180s)
  tab = open_game()
  play(tab, line_with_putt(15, 40))
  expect tab.is_visible("38 cm from the flag")
  tab.click("Mulligan")
  press_keys(tab, ["d", "d"])
  press_space(tab)
  expect tab.is_visible("Holed!") and status(tab).ends_with(", 1 mulligan")

  (summary, address) = (tab.texts(css(".verdict p")), press_share(tab))
  expect address == "/?hole=1&watch=351x23_30x68_324x39_1x69_101x21_18x32_346x31_15.2x40_1m"
  go(tab, address)
  expect tab.is_visible("Holed!") and tab.texts(css(".verdict p")) == summary
  tab.click("Scorecard")
  expect tab.attribute("Watch", "href") == address[1..]
}

test "each mulligan lines up the shot before, and Escape or Start over drops it" {
  set_time_limit(180s)
  tab = open_game()
  play(tab, winning_line[..3])
  tab.click("Mulligan")
  tab.click("Mulligan")
  expect status(tab) == "Bearing 30.0°, power 68%"
  tab.press("escape")
  expect status(tab) == usual_advice and readout(tab) == ["Gulf", "2 of 8", "32 m", "181 m"]
  tab.press("m")
  expect status(tab) == "Bearing 351.0°, power 23%"
  tab.click("Start over")
  press_space(tab)
  expect status(tab) == tee_advice and readout(tab)[1] == "1 of 8"
}

// A mulligan on the first stroke disables the button, and one on the last ends the replay.
test "Space straight after the Mulligan button plays the same stroke, whichever it was" {
  set_time_limit(180s)
  (strokes, is_rolling) = (each(1, 2, 8), each(false, true))
  tab = open_game()
  resume_round(tab, winning_round(strokes: strokes - 1))
  (degrees, power) = winning_line[strokes - 1]
  pull_back(tab, degrees, power)
  tab.pointer_up()
  if is_rolling { wait_for_frames(1) } else { wait_for_stroke() }
  tab.click("Mulligan")
  expect status(tab) == "Bearing {degrees}.0°, power {power}%" and tab.is_focused(canvas())
  press_space(tab)
  if strokes == 8 {
    expect status(tab) == "Holed! 401 m afloat, 7 banks, 1 mulligan"
  } else {
    expect readout(tab)[1] == "{strokes + 1} of 8"
    expect readout(tab)[3] == if strokes == 1 { "181 m" } else { "81 m" }
  }
}

test "a mulligan hands the shot back during a pull, a look at the flag or a match" {
  set_time_limit(180s)
  during = each("pull", "look", "match")
  tab = open_game()
  resume_round(tab, winning_round(strokes: 2))
  match during {
    "pull" => pull_back(tab, 90, 50)
    "look" => tab.press("f")
    else => go(tab, "/?hole=1&rival={drift_shots}_0m")
  }

  tab.press("m")
  tab.point_at(canvas(), 400.0, 200.0)
  if during == "pull" { tab.pointer_up() }
  expect status(tab) == "Bearing 30.0°, power 68%"
  press_space(tab)
  expect readout(tab)[..4] == ["Bay", "3 of 8", "16 m", "81 m"]
}

test "whatever drops a shot that the keys lined up drops one that's handed back" {
  set_time_limit(180s)
  tab = open_game()
  for way in ["look", "tap", "right click", "help", "hole", "reload"] {
    resume_round(tab, winning_round(strokes: 2))
    tab.press("m")
    expect status(tab) == "Bearing 30.0°, power 68%"
    match way {
      "look" => press_keys(tab, ["f", "f"])
      "tap" => tab.click(canvas())
      "right click" => tab.right_click(canvas())
      "help" => for button in ["How to play", "Close"] { tab.click(button) }
      "hole" => for button in ["Next hole", "Previous hole"] { tab.click(button) }
      else => tab.reload()
    }

    wait_for_hole()
    expect status(tab) == usual_advice and readout(tab)[1] == "2 of 8"
  }
}

test "a drag replaces a shot that's handed back, and aims in half degrees" {
  tab = open_game()
  resume_round(tab, winning_round(strokes: 2))
  press_keys(tab, ["m", "d"])
  pull_back(tab, 90, 50)
  expect status(tab) == "Bearing 90.0°, power 50%"

  // This pull is 0.6° from the last.
  tab.point_at(canvas(), 387.0, 269.0)
  expect status(tab) == "Bearing 90.5°, power 50%"
  tab.pointer_up()
  tab.press("m")
  expect status(tab) == "Bearing 90.5°, power 50%"
}
