// Touches with more than one finger. test/pinch.py has what they do to the page's zoom.
import test_tabs { BrowserTab, wait }
import ./player { canvas, go, open_game, readout, status, swipe }
import ./round { winning_round }
import ./unfinished { leave_round }

with test_tabs

const advice = "Half the size, half the reach. Try for the gold ring."

fn open_in_the_bay() -> BrowserTab {
  tab = open_game(has_touch: true)
  tab.resize(390, 664)
  leave_round(tab, winning_round(strokes: 2))
  go(tab, "/")
  tab
}

fn expect_still_in_the_bay(tab: BrowserTab) {
  expect status(tab) == advice
  wait(3750ms)
  expect readout(tab) == ["Bay", "3 of 8", "16 m", "81 m"]
}

test "a spread, or a drag that a second finger joins, is no stroke, but the next drag is" {
  set_time_limit(180s)
  tab = open_in_the_bay()
  tab.finger_down(canvas(), 145.0, 332.0)
  tab.finger_down(canvas(), 245.0, 332.0, finger: 2)
  tab.finger_move(canvas(), 75.0, 332.0)
  tab.finger_move(canvas(), 315.0, 332.0, finger: 2)
  for finger in [1, 2] { tab.finger_up(finger: finger) }

  expect_still_in_the_bay(tab)
  for (lifted, other) in [(1, 2), (2, 1)] {
    tab.finger_down(canvas(), 195.0, 332.0)
    tab.finger_move(canvas(), 145.0, 332.0)
    expect status(tab) == "Bearing 90.0°, power 32%"
    tab.finger_down(canvas(), 245.0, 332.0, finger: 2)
    tab.finger_up(finger: lifted)
    tab.finger_move(canvas(), 195.0, 432.0, finger: other)
    tab.finger_up(finger: other)
    expect_still_in_the_bay(tab)
  }

  swipe(tab, 324, 39)
  wait(3750ms)
  expect readout(tab) == ["Lagoon", "4 of 8", "8 m", "33 m"]
}
