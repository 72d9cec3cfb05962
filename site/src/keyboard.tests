import json
import random
import test_tabs { BrowserTab, wait }
import ./ball { Shot, bearing_of }
import ./geometry { vector }
import ./pull
import ./player {
  SavedRound, open_game, play, press_keys, pull_back, readout, status, stroke_and_ball, tee_advice,
  wait_for_stroke,
}
import ./round { round_on, winning_line }

with test_tabs

test "the README's first stroke goes as it says" {
  tab = open_game(address: "/?hole=1")
  press_keys(tab, ["up", "up", "up"])
  expect status(tab) == "Bearing 351.0°, power 23%"
  tab.press("space")
  wait_for_stroke()
  expect readout(tab) == ["Gulf", "2 of 8", "32 m", "181 m"]
}

test "the arrows aim, and Space strikes once however often it's pressed" {
  tab = open_game()
  laid = round_on(1).course
  straight = bearing_of(laid.tee().toward(laid.legs[0].mark)).round()
  for key in ["space", "shift+right", "shift+right", "left", "shift+up", "up"] { tab.press(key) }

  expect status(tab) == "Bearing {(straight + 19.5).floor_mod(360.0).to_fixed(1)}°, power 31%"
  for key in ["space", "up", "space"] { tab.press(key) }

  wait(8s)
  expect stroke_and_ball(tab) == ["2 of 8", "32 m"]
}

test "after a click on Mulligan, Space strikes the new shot and doesn't take another" {
  tab = open_game()
  play(tab, winning_line[..2])
  tab.click("Mulligan")
  tab.press("down")
  tab.press("space")
  wait(4s)
  expect stroke_and_ball(tab) == ["3 of 8", "16 m"]

  // A key that's held down takes back just one stroke.
  tab.key_down("m")
  tab.key_repeat("m")
  tab.key_up("m")
  expect stroke_and_ball(tab) == ["2 of 8", "32 m"]
}

test "a key that interrupts a pull drops its shot" {
  (key, stroke) = each(("escape", "2 of 8"), ("f", "2 of 8"), ("m", "1 of 8"))
  tab = open_game()
  play(tab, winning_line[..1])
  pull_back(tab, 90, 50)
  tab.press(key)
  tab.pointer_up()
  wait(4s)
  expect stroke_and_ball(tab)[0] == stroke
}

test "Space during a pull plays it, and letting go later doesn't play it again" {
  tab = open_game()
  pull_back(tab, 180, 10)
  tab.press("space")
  wait(4s)
  expect stroke_and_ball(tab) == ["2 of 8", "32 m"]
  tab.point_at(player.canvas(), 400.0, 200.0)
  tab.pointer_up()
  wait(4s)
  expect stroke_and_ball(tab) == ["2 of 8", "32 m"]
}

test "each arrow takes its own step, power stops at its limits, and a pull ignores them" {
  set_time_limit(120s)
  tab = open_game()
  laid = round_on(1).course
  straight = bearing_of(laid.tee().toward(laid.legs[0].mark)).round()
  for (key, times, turned, power) in [
    ("right", 1, 0.5, 20), ("shift+left", 1, -9.5, 20), ("down", 1, -9.5, 19),
    ("shift+down", 1, -9.5, 9), ("shift+down", 1, -9.5, 1), ("shift+up", 10, -9.5, 100),
  ] {
    for _ in 0..times { tab.press(key) }

    bearing = (straight + turned).floor_mod(360.0)
    expect status(tab) == "Bearing {bearing.to_fixed(1)}°, power {power}%"
  }

  pull_back(tab, 90, 50)
  tab.press("up")
  expect status(tab) == "Bearing 90.0°, power 50%"
}

test "a right click doesn't end a look at the flag, as a press does" {
  tab = open_game()
  tab.press("f")
  tab.right_click(player.canvas())
  expect status(tab) == "This is the rock pool. Press the map to go back."
  tab.click(player.canvas())
  expect status(tab) == tee_advice
}

test "the arrows can aim between two whole degrees, as a pull can" {
  tab = open_game()
  laid = round_on(1).course
  between = bearing_of(laid.tee().toward(laid.legs[0].mark)).round() + 0.5
  tab.press("right")
  expect status(tab) == "Bearing {between.to_fixed(1)}°, power 20%"
}

// The keys start from a whole degree and a whole power.
test "whatever shot a pull gives, the keys have steps that lead to it" (x: i8, y: i8) {
  shot = pull.shot_for(vector(F64(x), F64(y)), vector(390.0, 800.0)) else return
  expect shot.is_aimable() and shot.bearing.floor_mod(0.5) == 0.0
  expect commands.any(command => {
    command.id is :turn(step) and (shot.bearing * 10.0).floor_mod(F64(step)) == 0.0
  })

  expect commands.any(command => command.id is :add_power(step) and shot.power % step == 0)
}

test "A and D turn a tenth from the gentle shot, and the arrows go on from there" {
  (key, bearings) = each(
    ("d", ["351.1", "351.6", "1.6", "1.5", "351.5", "351.0"]),
    ("a", ["350.9", "351.4", "1.4", "1.3", "351.3", "350.8"]),
  )

  tab = open_game()
  for i, next in [key, "right", "shift+right", "a", "shift+left", "left"] {
    tab.press(next)
    expect status(tab) == "Bearing {bearings[i]}°, power 20%"
  }
}

fn expect_no_nudge(tab: BrowserTab, words: Str) {
  for key in ["a", "d"] {
    tab.press(key)
    expect status(tab) == words
  }
}

test "A and D do nothing during a pull, a roll or a look at the flag" {
  tab = open_game()
  pull_back(tab, 0, 10)
  expect_no_nudge(tab, "Bearing 0.0°, power 10%")
  tab.pointer_up()
  expect_no_nudge(tab, "The ball halves when it stops.")
  wait(4s)
  tab.press("f")
  expect_no_nudge(tab, "This is the rock pool. Press the map to go back.")
}

test "whichever keys aim it, the shot that's struck and kept is the one that's shown" {
  set_time_limit(180s)
  var dice = random.new(each(1, 2))
  tab = open_game()
  turns = [
    ("a", -1), ("d", 1), ("left", -5), ("right", 5), ("shift+left", -100), ("shift+right", 100),
  ]

  // These keys aim due north, where a turn is likeliest to go wrong.
  for key in ["shift+right", "left", "left"] { tab.press(key) }

  var tenths = 0
  for _ in 0..40 {
    (key, turn) = turns[dice.below(turns.size)]
    tab.press(key)
    tenths = (tenths + turn + 3600) % 3600
    expect status(tab) == "Bearing {tenths / 10}.{tenths % 10}°, power 20%"
  }

  tab.press("space")
  [struck] =
    json.decode<SavedRound>(tab.stored(:local, "round/1") else "").shots else panic("no shot")
  expect struck.bearing == "{tenths / 10}.{tenths % 10}".to_float() and struck.power == 20
}

test "Shift makes an arrow's step larger, but with A or D it does nothing" {
  tab = open_game()
  play(tab, winning_line[..2])
  press_keys(tab, ["m", "shift+d", "shift+a", "shift+a"])
  expect status(tab) == "Bearing 30.0°, power 68%"
  tab.press("shift+right")
  expect status(tab) == "Bearing 40.0°, power 68%"
}

test "in the replay, the arrows are the slider's, F and D do nothing, and M takes back the putt" {
  set_time_limit(180s)
  tab = open_game()
  play(tab, winning_line)
  tab.type("Journey", "3")
  for _ in 0..2 { tab.press_in("Journey", "right") }

  expect tab.value("Journey") == "3.04"
  press_keys(tab, ["f", "d"])
  expect tab.is_visible("Holed in a perfect eight!")
  tab.press("m")
  expect readout(tab) == ["Rock pool", "8 of 8", "50 cm", "1.3 m"]
  expect status(tab) == "Bearing 70.0°, power 29%"
}
