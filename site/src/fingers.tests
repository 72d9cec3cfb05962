// Touches with more than one finger. test/pinch.py has what they do to the page's zoom.
import random
import test_tabs { BrowserTab }
import ./player {
  canvas, open_game, readout, resume_round, status, swipe, usual_advice, wait_for_stroke,
}
import ./round { winning_round }

with test_tabs

fn expect_still_in_the_bay(tab: BrowserTab) {
  expect status(tab) == usual_advice
  wait_for_stroke()
  expect readout(tab) == ["Bay", "3 of 8", "16 m", "81 m"]
}

test "a spread, or a drag that a second finger joins, is no stroke, but the next drag is" {
  set_time_limit(180s)
  tab = open_game(has_touch: true)
  tab.resize(390, 664)
  resume_round(tab, winning_round(strokes: 2))
  tab.finger_down(canvas(), 145.0, 332.0)
  tab.finger_down(canvas(), 245.0, 332.0, finger: 2)
  tab.finger_move(canvas(), 75.0, 332.0)
  tab.finger_move(canvas(), 315.0, 332.0, finger: 2)
  for finger in [1, 2] { tab.finger_up(finger: finger) }

  expect_still_in_the_bay(tab)
  for (lifted, other) in [(1, 2), (2, 1)] {
    tab.finger_down(canvas(), 195.0, 332.0)
    tab.finger_move(canvas(), 145.0, 332.0)
    expect status(tab) == "Bearing 90.0°, power 32%"
    tab.finger_down(canvas(), 245.0, 332.0, finger: 2)
    tab.finger_up(finger: lifted)
    tab.finger_move(canvas(), 195.0, 432.0, finger: other)
    tab.finger_up(finger: other)
    expect_still_in_the_bay(tab)
  }

  swipe(tab, 324, 39)
  wait_for_stroke()
  expect readout(tab) == ["Lagoon", "4 of 8", "8 m", "33 m"]
}

// Up to three fingers land, slide and lift in any order, until none is down. Returns whether there
// was ever more than one, and expects nothing to be aimed from then on.
fn touch_at_random(tab: BrowserTab, seed: u64) -> Bool {
  var dice = random.new(seed), down = Set<Int>(), is_crowded = false
  loop {
    (finger, x, y) = (1 + dice.below(3), F64(150 + dice.below(90)), F64(280 + dice.below(90)))
    if not down.has(finger) {
      tab.finger_down(canvas(), x, y, finger: finger)
      down.add(finger)
    } else if dice.below(3) == 0 {
      tab.finger_move(canvas(), x, y, finger: finger)
    } else {
      tab.finger_up(finger: finger)
      down.swap_remove(finger)
    }

    is_crowded = is_crowded or down.size > 1
    if is_crowded { expect status(tab) == usual_advice }
    if down.size == 0 { return is_crowded }
  }
}

test "however fingers come and go, two aim and strike nothing, and then one does" {
  set_time_limit(300s)
  tab = open_game(has_touch: true)
  tab.resize(390, 664)
  resume_round(tab, winning_round(strokes: 2))
  var crowded = 0
  for seed in 0..20 {
    if touch_at_random(tab, u64(seed)) {
      crowded += 1
      swipe(tab, 324, 39)
      expect status(tab) == "The ball halves when it stops."
    }

    // A lone finger may have played a stroke too.
    if status(tab) != usual_advice {
      for key in ["m", "escape"] { tab.press(key) }
    }
  }

  expect crowded >= 10
}
