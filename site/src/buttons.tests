// Where the dock's buttons are, as the page changes under a finger.
import random
import test_tabs { BoundingBox, BrowserTab, becomes_true, css, wait }
import ./geometry { Vector }
import ./link { line_shots }
import ./player {
  go, middle_of, open_game, readout, resume_round, status, swipe, tee_advice, wait_for_hole,
}
import ./round { drives, winning_round }
import ./screens

with test_tabs

// It lands on whatever is there now.
fn tap_at(tab: BrowserTab, at: Vector) {
  tab.finger_down(css("main"), at.x, at.y)
  tab.finger_up()
}

// After the line's first seven strokes, this leaves the ball rolling, to stop 38 cm from the flag.
fn miss_the_putt(tab: BrowserTab) { swipe(tab, 15, 40) }

fn wait_for_miss(tab: BrowserTab) {
  expect becomes_true(5s, () => tab.is_visible("38 cm from the flag"))
}

test "a tap where Mulligan was while the putt rolled takes the putt back" {
  set_time_limit(180s)
  (width, height) = each((568, 320), (480, 320), (599, 320), (667, 375), (390, 664))
  tab = open_game(has_touch: true)
  tab.resize(width, height)
  resume_round(tab, winning_round(strokes: 7), rival: winning_round())
  miss_the_putt(tab)
  spot = middle_of(tab.bounding_box("Mulligan"))
  wait_for_miss(tab)
  tap_at(tab, spot)
  expect readout(tab)[..4] == ["Rock pool", "8 of 8", "50 cm", "1.3 m"]
  expect status(tab) == "Bearing 15.0°, power 40%"
}

test "a second tap on Play hole 2 spares the round that was left there" {
  set_time_limit(180s)
  tab = open_game(address: "/?hole=2", has_touch: true)
  tab.resize(568, 320)
  swipe(tab, 0, 10)
  resume_round(tab, winning_round(strokes: 7), rival: winning_round())
  miss_the_putt(tab)
  wait_for_miss(tab)
  spot = middle_of(tab.bounding_box("Play hole 2"))
  for _ in 0..2 {
    tap_at(tab, spot)
    wait_for_hole()
  }

  go(tab, "/?hole=2")
  expect readout(tab) == ["Gulf", "2 of 8", "32 m", "427 m"]
}

test "a double click or tap on Mulligan after the putt takes back two strokes" {
  set_time_limit(180s)
  (width, height, has_touch) = each((960, 540, false), (390, 664, true), (568, 320, true))
  tab = open_game(has_touch: has_touch)
  tab.resize(width, height)
  resume_round(tab, winning_round(strokes: 7))
  miss_the_putt(tab)
  wait_for_miss(tab)
  spot = middle_of(tab.bounding_box("Mulligan"))
  for _ in 0..2 {
    if has_touch {
      tap_at(tab, spot)
    } else {
      tab.point_at(css("main"), spot.x, spot.y)
      tab.pointer_down()
      tab.pointer_up()
    }

    wait(200ms)
  }

  expect readout(tab) == ["Gully", "7 of 8", "1 m", "3.2 m"]
  expect status(tab) == "Bearing 346.0°, power 31%"
}

test "a press on Mulligan that's held while the putt finishes takes the putt back" {
  tab = open_game()
  resume_round(tab, winning_round(strokes: 7))
  miss_the_putt(tab)
  tab.hover("Mulligan")
  tab.pointer_down()
  wait_for_miss(tab)
  tab.pointer_up()
  expect status(tab) == "Bearing 15.0°, power 40%"
}

test "the buttons stay where they are when the longest advice takes the place of a shot" {
  set_time_limit(180s)
  tab = open_game(address: "/?hole=1&watch=eagle", has_touch: each(false, true))
  for (width, height) in screens.all {
    tab.resize(width, height)
    tab.press("d")
    while_aiming = tab.bounding_box("Mulligan")
    tab.press("escape")
    expect status(tab) == "That link is damaged. {tee_advice}"
    expect tab.bounding_box("Mulligan") == while_aiming
  }
}

// The screens at which styles change, and some that nobody chose.
fn many_screens() -> List<(Int, Int)> {
  var dice = random.new(1)
  screens.all
    + [(280, 650), (479, 320), (960, 540)]
    + List.filled_by(12, _ => (320 + dice.below(700), 320 + dice.below(400)))
}

// Where Mulligan and Start over belong on one screen.
data Places { width: Int, height: Int, mulligan: BoundingBox, start_over: BoundingBox }

fn places_on(tab: BrowserTab, width: Int, height: Int) -> Places {
  tab.resize(width, height)
  (mulligan, start_over) = (tab.bounding_box("Mulligan"), tab.bounding_box("Start over"))
  Places { width, height, mulligan, start_over }
}

// Since they never move, nothing else that a round shows is ever in either place.
fn expect_unmoved(tab: BrowserTab, homes: [Places]) {
  for home in homes { expect places_on(tab, home.width, home.height) == home }
}

// A press on one of these uncovers Start over, or brings it.
fn expect_elsewhere(tab: BrowserTab, homes: [Places], button: Str) {
  for home in homes {
    tab.resize(home.width, home.height)
    expect not tab.bounding_box(button).overlaps(home.start_over)
  }
}

test "on any screen, Mulligan and Start over each have one place, whatever the dock says" {
  set_time_limit(300s)
  tab = open_game(address: "/?hole=1&watch=eagle", has_touch: each(false, true))
  homes = many_screens().map(((width, height)) => places_on(tab, width, height))
  resume_round(tab, winning_round(strokes: 7))
  miss_the_putt(tab)
  expect_unmoved(tab, homes)
  wait_for_miss(tab)
  expect_unmoved(tab, homes)

  // These have the longest result and the longest "Play hole", and then none.
  for hole in [998, 999] {
    resume_round(tab, drives(hole, 121).as_far_as(7), rival: drives(hole, 120))
    expect_unmoved(tab, homes)
    swipe(tab, 180, 100)
    expect becomes_true(5s, () => tab.is_visible("Journey"))
    expect_unmoved(tab, homes)
  }
}

test "on any screen, a second press on Play against it or Close can't land on Start over" {
  set_time_limit(300s)
  tab = open_game(has_touch: each(false, true))
  homes = many_screens().map(((width, height)) => places_on(tab, width, height))
  go(tab, "/?hole=1&watch={line_shots}_0m")
  expect_elsewhere(tab, homes, "Play against it")
  for dialog in ["How to play", "Scorecard"] {
    tab.click(dialog)
    expect_elsewhere(tab, homes, "Close")
    tab.click("Close")
  }
}
