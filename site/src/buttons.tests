// Where the dock's buttons are, as the page changes under a finger.
import test_tabs { BrowserTab, becomes_true, css, wait }
import ./geometry { Vector }
import ./link { line_shots }
import ./player { go, middle_of, open_game, readout, status, swipe }
import ./round { winning_round }
import ./unfinished { leave_round }

with test_tabs

const match_address = "/?hole=1&rival={line_shots}_0m"

// It lands on whatever is there now.
fn tap_at(tab: BrowserTab, at: Vector) {
  tab.finger_down(css("main"), at.x, at.y)
  tab.finger_up()
}

// Leaves the ball rolling, to stop 38 cm from the flag.
fn strike_missed_putt(tab: BrowserTab, address: Str) {
  leave_round(tab, winning_round(strokes: 7))
  go(tab, address)
  swipe(tab, 15, 40)
}

fn wait_for_miss(tab: BrowserTab) {
  expect becomes_true(5s, () => tab.is_visible("38 cm from the flag"))
}

test "a tap where Mulligan was while the putt rolled takes the putt back" {
  set_time_limit(180s)
  (width, height) = each((568, 320), (480, 320), (599, 320), (667, 375), (390, 664))
  tab = open_game(has_touch: true)
  tab.resize(width, height)
  strike_missed_putt(tab, match_address)
  spot = middle_of(tab.bounding_box("Mulligan"))
  wait_for_miss(tab)
  tap_at(tab, spot)
  expect readout(tab)[..4] == ["Rock pool", "8 of 8", "50 cm", "1.3 m"]
  expect status(tab) == "Bearing 15.0°, power 40%"
}

test "a second tap on Play hole 2 spares the round that was left there" {
  set_time_limit(180s)
  tab = open_game(address: "/?hole=2", has_touch: true)
  tab.resize(568, 320)
  swipe(tab, 0, 10)
  strike_missed_putt(tab, match_address)
  wait_for_miss(tab)
  spot = middle_of(tab.bounding_box("Play hole 2"))
  for _ in 0..2 {
    tap_at(tab, spot)
    wait(500ms)
  }

  go(tab, "/?hole=2")
  expect readout(tab) == ["Gulf", "2 of 8", "32 m", "427 m"]
}

test "a double click or tap on Mulligan after the putt takes back two strokes" {
  set_time_limit(180s)
  (width, height, has_touch) = each((960, 540, false), (390, 664, true), (568, 320, true))
  tab = open_game(has_touch: has_touch)
  tab.resize(width, height)
  strike_missed_putt(tab, "/")
  wait_for_miss(tab)
  spot = middle_of(tab.bounding_box("Mulligan"))
  for _ in 0..2 {
    if has_touch {
      tap_at(tab, spot)
    } else {
      tab.point_at(css("main"), spot.x, spot.y)
      tab.pointer_down()
      tab.pointer_up()
    }

    wait(200ms)
  }

  expect readout(tab) == ["Gully", "7 of 8", "1 m", "3.2 m"]
  expect status(tab) == "Bearing 346.0°, power 31%"
}
