import test_tabs { wait }
import ./ball { bearing_of }
import ./geometry { vector }
import ./pull
import ./player { open_game, play, pull_back, status, stroke_and_ball }
import ./round { round_on, winning_line }

with test_tabs

test "the arrows aim, and Space strikes once however often it's pressed" {
  tab = open_game()
  laid = round_on(1).course
  straight = bearing_of(laid.tee().toward(laid.legs[0].mark)).round()
  for key in ["space", "shift+right", "shift+right", "left", "shift+up", "up"] { tab.press(key) }

  expect status(tab) == "Bearing {(straight + 19.5).floor_mod(360.0).to_fixed(1)}°, power 31%"
  for key in ["space", "up", "space"] { tab.press(key) }

  wait(8s)
  expect stroke_and_ball(tab) == ["2 of 8", "32 m"]
}

test "after a click on Mulligan, Space strikes the new shot and doesn't take another" {
  tab = open_game()
  play(tab, winning_line[..2])
  tab.click("Mulligan")
  tab.press("down")
  tab.press("space")
  wait(4s)
  expect stroke_and_ball(tab) == ["3 of 8", "16 m"]

  // A key that's held down takes back just one stroke.
  tab.key_down("m")
  tab.key_repeat("m")
  tab.key_up("m")
  expect stroke_and_ball(tab) == ["2 of 8", "32 m"]
}

test "a key that interrupts a pull drops its shot" {
  (key, stroke) = each(("escape", "2 of 8"), ("f", "2 of 8"), ("m", "1 of 8"))
  tab = open_game()
  play(tab, winning_line[..1])
  pull_back(tab, 90, 50)
  tab.press(key)
  tab.pointer_up()
  wait(4s)
  expect stroke_and_ball(tab)[0] == stroke
}

test "Space during a pull plays it, and letting go later doesn't play it again" {
  tab = open_game()
  pull_back(tab, 180, 10)
  tab.press("space")
  wait(4s)
  expect stroke_and_ball(tab) == ["2 of 8", "32 m"]
  tab.point_at(player.canvas(), 400.0, 200.0)
  tab.pointer_up()
  wait(4s)
  expect stroke_and_ball(tab) == ["2 of 8", "32 m"]
}

test "each arrow takes its own step, power stops at its limits, and a pull ignores them" {
  set_time_limit(120s)
  tab = open_game()
  laid = round_on(1).course
  straight = bearing_of(laid.tee().toward(laid.legs[0].mark)).round()
  for (key, times, turned, power) in [
    ("right", 1, 0.5, 20), ("shift+left", 1, -9.5, 20), ("down", 1, -9.5, 19),
    ("shift+down", 1, -9.5, 9), ("shift+down", 1, -9.5, 1), ("shift+up", 10, -9.5, 100),
  ] {
    for _ in 0..times { tab.press(key) }

    bearing = (straight + turned).floor_mod(360.0)
    expect status(tab) == "Bearing {bearing.to_fixed(1)}°, power {power}%"
  }

  pull_back(tab, 90, 50)
  tab.press("up")
  expect status(tab) == "Bearing 90.0°, power 50%"
}

test "a right click doesn't end a look at the flag, as a press does" {
  tab = open_game()
  tab.press("f")
  tab.right_click(player.canvas())
  expect status(tab) == "This is the rock pool. Press the map to go back."
  tab.click(player.canvas())
  expect status(tab) == "Eight strokes to the flag. Drag back, and let go to strike."
}

test "the arrows can aim between two whole degrees, as a pull can" {
  tab = open_game()
  laid = round_on(1).course
  between = bearing_of(laid.tee().toward(laid.legs[0].mark)).round() + 0.5
  tab.press("right")
  expect status(tab) == "Bearing {between.to_fixed(1)}°, power 20%"
}

// The keys start from a whole degree and a whole power.
test "whatever shot a pull gives, the keys have steps that lead to it" (x: i8, y: i8) {
  shot = pull.shot_for(vector(F64(x), F64(y)), vector(390.0, 800.0)) else return
  expect commands.any(command => command.id is :turn(step) and shot.bearing.floor_mod(step) == 0.0)
  expect commands.any(command => command.id is :add_power(step) and shot.power % step == 0)
}
