import random
import test_tabs { BrowserTab, becomes_true, css, wait }
import ./ball { Shot }
import ./geometry { centimeters_in }
import ./player {
  card_rows, follow, open_game, play, pull_back, readout, reload, status, wait_for_hole,
}
import ./round { Round, round_on, winning_line }
import ./wording { length_text, summary }

with test_tabs

const on_the_tee: List<Text> = ["Ocean", "1 of 8", "64 m", "308 m"]

test "three strokes in, the ball is where it was left after a reload, or another hole" {
  reloads = each(true, false)
  tab = open_game()
  play(tab, winning_line[..3])
  if reloads {
    tab.reload()
  } else {
    tab.click("Next hole")
    tab.click("Previous hole")
  }

  wait(1s)
  expect readout(tab) == ["Lagoon", "4 of 8", "8 m", "33 m"]
}

fn expect_shown(tab: BrowserTab, played: Round) {
  expect readout(tab)[1..] == [
    "{played.stage() + 1} of 8",
    length_text(6400 >> played.stage()),
    length_text(centimeters_in(played.distance_to_flag())),
  ]
  expect tab.is_disabled("Start over") == (played.stage() == 0 and played.mulligans == 0)
}

// Plays a shot both on the page and in a round that's beside it, and doesn't wait for the ball.
fn strike_both(tab: BrowserTab, edit played: Round, degrees: Int, power: ball.Power) {
  pull_back(tab, degrees, power)
  tab.pointer_up()
  expect played.play(Shot { bearing: F64(degrees), power })
}

test "whatever is played and whenever it's left, each hole's round goes on as if it hadn't been" {
  set_time_limit(360s)
  var dice = random.new(each(1, 2, 3))
  tab = open_game()

  // These two are never saved or left.
  var rounds = [round_on(1), round_on(2)], at = 0
  for _ in 0..30 {
    match dice.below(12) {
      0 => if tab.is_enabled("Start over") {
        tab.click("Start over")
        rounds[at] = round_on(at + 1)
      }
      1..=3 => {
        tab.press("m")
        _ = rounds[at].undo_stroke()
      }
      else => strike_both(tab, edit rounds[at], dice.below(360), 1 + dice.below(100))
    }

    if dice.below(2) == 0 {
      tab.reload()
    } else {
      tab.click(if at == 0 { "Next hole" } else { "Previous hole" })
    }

    if rounds[at].is_over() { rounds[at] = round_on(at + 1) }
    at = if tab.is_visible("Hole 1") { 0 } else { 1 }
    wait_for_hole()
    expect_shown(tab, rounds[at])
  }

  // The summary adds up every stroke, bank and mulligan.
  while not rounds[at].is_over() {
    strike_both(tab, edit rounds[at], 180, 1)
    wait(1500ms)
  }

  expect tab.texts(css(".verdict p")) == [summary(rounds[at])]
}

test "a resumed round is replayed from the tee, and isn't resumed once it's finished" {
  set_time_limit(180s)
  tab = open_game()
  play(tab, winning_line[..3])
  reload(tab)
  play(tab, winning_line[3..])
  expect status(tab) == "Holed in a perfect eight! 401 m afloat, 7 banks, 0 mulligans"
  expect becomes_true(6s, () => readout(tab) == on_the_tee)
  reload(tab)
  expect readout(tab) == on_the_tee and card_rows(tab) == ["Hole 1 Holed 0 Watch"]
}

test "each hole keeps its own strokes and mulligans" {
  set_time_limit(180s)
  tab = open_game()
  play(tab, winning_line[..3])
  tab.click("Mulligan")
  follow(tab, "Next hole")
  play(tab, [(180, 10)])
  follow(tab, "Previous hole")
  expect readout(tab) == ["Bay", "3 of 8", "16 m", "81 m"]
  play(tab, winning_line[2..])
  expect status(tab) == "Holed! 401 m afloat, 7 banks, 1 mulligan"
  follow(tab, "Next hole")
  expect readout(tab) == ["Gulf", "2 of 8", "32 m", "415 m"]
  follow(tab, "Previous hole")
  expect readout(tab) == on_the_tee and tab.is_disabled("Start over")
}

test "a stroke is kept as it's struck, and a mulligan is kept until Start over" {
  set_time_limit(180s)
  tab = open_game()
  pull_back(tab, 351, 23)
  tab.pointer_up()
  reload(tab)
  expect readout(tab) == ["Gulf", "2 of 8", "32 m", "181 m"]
  tab.click("Mulligan")
  reload(tab)
  expect readout(tab) == on_the_tee and tab.is_enabled("Start over")
  tab.click("Start over")
  reload(tab)
  expect readout(tab) == on_the_tee and tab.is_disabled("Start over")
}

test "taking back the putt makes the round unfinished again" {
  set_time_limit(180s)
  tab = open_game()
  play(tab, winning_line)
  tab.click("Mulligan")
  reload(tab)
  expect readout(tab) == ["Rock pool", "8 of 8", "50 cm", "1.3 m"]
  play(tab, winning_line[7..])
  expect status(tab) == "Holed! 401 m afloat, 7 banks, 1 mulligan"
}

test "a saved round that can't be read gives the tee, and spares the scorecard" {
  set_time_limit(180s)
  tab = open_game()
  play(tab, winning_line)
  tab.click("Start over")
  play(tab, winning_line[..2])
  expect tab.stored_keys(:local) == ["round/1", "scorecard"]
  tab.store(:local, "round/1", "eagle")
  reload(tab)
  expect readout(tab) == on_the_tee
  play(tab, winning_line[..1])
  expect readout(tab)[1] == "2 of 8" and card_rows(tab) == ["Hole 1 Holed 0 Watch"]
}

fn saved_text(strokes: Int, bearing: Str, power: Str, mulligans: Str) -> Text {
  shots = List.filled(strokes, "\{\"bearing\":{bearing},\"power\":{power}}").join(",")
  "\{\"shots\":[{shots}],\"mulligans\":{mulligans}}"
}

test "a saved round gives the tee unless it could have been played and left" {
  set_time_limit(180s)
  tab = open_game()
  for (text, stroke) in [
    (saved_text(7, "359.5", "1", "3"), 8),
    (saved_text(1, "0", "100", "0"), 2),
    (saved_text(2, "30.1", "68", "1"), 3),
    (saved_text(1, "359.9", "10", "0"), 2),
    (saved_text(1, "359.95", "10", "0"), 1),
    (saved_text(1, "0.30000000000000004", "10", "0"), 1),
    (saved_text(8, "180", "10", "3"), 1),
    (saved_text(9, "180", "10", "3"), 1),
    (saved_text(1, "180.25", "10", "3"), 1),
    (saved_text(1, "360", "10", "3"), 1),
    (saved_text(1, "-1", "10", "3"), 1),
    (saved_text(1, "180", "0", "3"), 1),
    (saved_text(1, "180", "101", "3"), 1),
    (saved_text(1, "180", "10", "-1"), 1),
    (saved_text(1, "180", "10", "72057594037927936"), 1),
    (`{}`, 1),
    ("", 1),
  ] {
    tab.store(:local, "round/1", text)
    reload(tab)
    expect readout(tab)[1] == "{stroke} of 8" and tab.is_disabled("Start over") == (stroke == 1)
  }
}

test "tabs on different holes keep both rounds, and on the same hole the latest change" {
  set_time_limit(180s)
  (first, second, other) = (open_game(), open_game(), open_game(address: "/?hole=2"))
  for (tab, degrees, power) in [(first, 351, 23), (other, 180, 10)] {
    pull_back(tab, degrees, power)
    tab.pointer_up()
  }

  wait(4s)
  expect readout(second) == on_the_tee

  // There's no stroke for this to take back, so it's no change.
  second.press("m")
  reload(first)
  reload(other)
  expect readout(first)[3] == "181 m" and readout(other)[3] == "415 m"

  play(second, [(180, 10)])
  play(first, winning_line[1..2])
  expect readout(second)[1] == "2 of 8"
  reload(second)
  expect readout(second) == ["Bay", "3 of 8", "16 m", "81 m"]
}

test "if storage is full, play goes on, and an earlier state of the round isn't resumed" {
  tab = open_game()
  play(tab, winning_line[..1])
  tab.set_storage_full(true)
  play(tab, winning_line[1..2])
  expect readout(tab)[1] == "3 of 8"
  reload(tab)
  expect readout(tab) == on_the_tee
}

test "a round with any tenth of a degree is saved exactly, and counts as playable" {
  for tenths in 0..3600 {
    left = Saved { shots: [Shot { bearing: F64(tenths) / 10.0, power: 40 }], mulligans: 0 }
    expect json.decode<Saved>(json.encode(left)) == left and left.could_be_left()
  }
}
