import random
import test_tabs { BrowserTab, css, wait }
import ./ball { Shot }
import ./geometry { centimeters_in }
import ./player { open_game, play, pull_back, readout }
import ./round { Round, round_on, winning_line }
import ./wording { length_text, summary }

with test_tabs

test "three strokes in, the ball is where it was left after a reload, or another hole" {
  reloads = each(true, false)
  tab = open_game()
  play(tab, winning_line[..3])
  if reloads {
    tab.reload()
  } else {
    tab.click("Next hole")
    tab.click("Previous hole")
  }

  wait(1s)
  expect readout(tab) == ["Lagoon", "4 of 8", "8 m", "33 m"]
}

fn expect_shown(tab: BrowserTab, played: Round) {
  expect readout(tab)[1..] == [
    "{played.stage() + 1} of 8",
    length_text(6400 >> played.stage()),
    length_text(centimeters_in(played.distance_to_flag())),
  ]
  expect tab.is_disabled("Start over") == (played.stage() == 0 and played.mulligans == 0)
}

// Plays a shot both on the page and in a round that's beside it, and doesn't wait for the ball.
fn strike_both(tab: BrowserTab, edit played: Round, degrees: Int, power: ball.Power) {
  pull_back(tab, degrees, power)
  tab.pointer_up()
  expect played.play(Shot { bearing: F64(degrees), power })
}

test "whatever is played and whenever it's left, each hole's round goes on as if it hadn't been" {
  set_time_limit(180s)
  var dice = random.new(each(1, 2, 3))
  tab = open_game()

  // These two are never saved or left.
  var rounds = [round_on(1), round_on(2)], at = 0
  for _ in 0..30 {
    match dice.below(12) {
      0 => if tab.is_enabled("Start over") {
        tab.click("Start over")
        rounds[at] = round_on(at + 1)
      }
      1..=3 => {
        tab.press("m")
        _ = rounds[at].take_back()
      }
      else => strike_both(tab, edit rounds[at], dice.below(360), 1 + dice.below(100))
    }

    if dice.below(2) == 0 {
      tab.reload()
    } else {
      tab.click(if at == 0 { "Next hole" } else { "Previous hole" })
    }

    if rounds[at].is_over() { rounds[at] = round_on(at + 1) }
    at = if tab.is_visible("Hole 1") { 0 } else { 1 }
    wait(500ms)
    expect_shown(tab, rounds[at])
  }

  // The summary adds up every stroke, bank and mulligan.
  while not rounds[at].is_over() {
    strike_both(tab, edit rounds[at], 180, 1)
    wait(1500ms)
  }

  expect tab.texts(css(".verdict p")) == [summary(rounds[at])]
}
