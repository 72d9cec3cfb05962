import json
import test_tabs { BrowserTab, css, role, wait }
import ./ball { Shot }
import ./link { Journey, line_shots }
import ./player {
  card_rows, follow, open_game, play, pull_back, readout, reload, resume_round, status,
  wait_for_hole,
}
import ./round { drives, line_with_putt, round_on, winning_line }
import ./course
import ./geometry

with test_tabs

test "the card keeps the best finish, through worse ones and a reload" {
  set_time_limit(180s)
  tab = open_game()
  tab.click("Scorecard")
  expect tab.is_visible("Finish a hole, and your best result will be kept here.")
  tab.press("escape")
  play(tab, winning_line[..7])
  play(tab, [(250, 5)])
  expect tab.is_visible("1.5 m from the flag") and card_rows(tab) == ["Hole 1 1.5 m away 0 Watch"]
  for last_shot in [winning_line[7], (250, 5), winning_line[7]] {
    tab.click("Mulligan")
    play(tab, [last_shot])
    expect card_rows(tab) == ["Hole 1 Holed 1 Watch"]
  }

  tab.reload()
  expect card_rows(tab) == ["Hole 1 Holed 1 Watch"]
}

test "results from another tab are listed in order, and each leads to its hole" {
  tab = open_game()
  var other = Card {}
  other.best[12] = Score { centimeters: 340, mulligans: 0 }
  other.best[7] = Score { centimeters: 0, mulligans: 2 }
  tab.store(:local, "scorecard", json.encode(other))
  expect card_rows(tab) == ["Hole 7 Holed 2", "Hole 12 3.4 m away 0"]
  tab.click("Scorecard")
  tab.click("Hole 12")
  wait(1s)
  expect tab.address() == "/?hole=12" and tab.count(role(:dialog)) == 0
}

test "the holes are listed by number, and the heading Mulligans sorts them either way" {
  tab = open_game()
  var kept = Card {}
  for (hole, centimeters, mulligans) in [(12, 340, 0), (7, 0, 10), (100, 38, 2)] {
    kept.best[hole] = Score { centimeters, mulligans }
  }

  tab.store(:local, "scorecard", json.encode(kept))
  tab.click("Scorecard")
  expect tab.texts(css("tbody a")) == ["Hole 7", "Hole 12", "Hole 100"]
  tab.click("Mulligans")
  expect tab.texts(css("tbody a")) == ["Hole 12", "Hole 100", "Hole 7"]
  tab.click("Mulligans")
  expect tab.texts(css("tbody a")) == ["Hole 7", "Hole 100", "Hole 12"]
}

test "if storage is full, the page says so, and a finish lasts only until a reload" {
  set_time_limit(180s)
  tab = open_game()
  play(tab, winning_line[..7])
  tab.set_storage_full(true)
  play(tab, [(250, 5)])
  expect tab.is_visible("1.5 m from the flag")
  expect tab.is_visible("Your changes couldn't be saved on this device.")
  expect card_rows(tab) == ["Hole 1 1.5 m away 0 Watch"]
  reload(tab)
  expect readout(tab) == ["Ocean", "1 of 8", "64 m", "308 m"] and card_rows(tab).is_empty()
}

// Eight strokes due south at a tenth of full power go 114.75 m.
fn row_for_drift_south(hole: course.Hole) -> Text {
  laid = round_on(hole).course
  to_flag = laid.tee().toward(laid.flag()) / 8192.0 - geometry.vector(0.0, 114.75)
  "Hole {hole} {to_flag.length().to_fixed(0)} m away 0 Watch"
}

test "two tabs that play at once each save their result under their own hole" {
  set_time_limit(180s)
  tabs = [open_game(address: "/?hole=21"), open_game(address: "/?hole=3")]
  for stroke in 1..=8 {
    if stroke == 8 { expect tabs[0].stored(:local, "scorecard") is none }
    for tab in tabs {
      pull_back(tab, 180, 10)
      tab.pointer_up()
    }

    wait(2s)
  }

  rows = [row_for_drift_south(3), row_for_drift_south(21)]
  for tab in tabs { expect card_rows(tab) == rows }

  expect tabs[0].stored(:local, "scorecard") is not none
}

test "a ball that's in the cup counts, though the player leaves before it has halved" {
  set_time_limit(180s)
  tab = open_game()
  play(tab, winning_line[..7])
  pull_back(tab, winning_line[7].0, winning_line[7].1)
  tab.pointer_up()
  wait(1500ms)
  expect readout(tab) == ["Rock pool", "8 of 8", "50 cm", "0 cm"]
  tab.click("Next hole")
  wait(4s)
  expect card_rows(tab) == ["Hole 1 Holed 0 Watch"]
}

test "a result is kept however the player leaves, even before the putt has moved" {
  set_time_limit(180s)
  tab = open_game()
  for i, way_out in ["Start over", "Next hole", "hide", "reload"] {
    tab.visit("/?hole={i + 1}")
    wait(1s)
    for stroke in 1..=8 {
      pull_back(tab, 180, 1)
      tab.pointer_up()
      if stroke < 8 { wait(1250ms) }
    }

    match way_out {
      "hide" => tab.hide()
      "reload" => tab.reload()
      else => tab.click(way_out)
    }

    kept = json.decode<Card>(tab.stored(:local, "scorecard") else "")
    expect kept.best.keys() == List.filled_by(i + 1, hole => hole + 1)
    tab.show()
  }
}

test "a round that's holed after two mulligans is on the card" {
  set_time_limit(180s)
  tab = open_game()
  for _ in 0..2 {
    play(tab, winning_line[..1])
    tab.click("Mulligan")
  }

  play(tab, winning_line)
  expect card_rows(tab) == ["Hole 1 Holed 2 Watch"]
}

test "a finish is on the card whatever its hole, its distance and its mulligans" {
  set_time_limit(180s)
  tab = open_game()
  var expected = Card {}
  for (hole, degrees, power, mulligans) in [
    (1, 180, 100, 1), (2, 0, 40, 3), (57, 90, 1, 10), (500, 200, 70, 250), (999, 330, 100, 0),
  ] {
    shots = List.filled(8, Shot { bearing: F64(degrees), power })
    laid = round_on(hole).course
    resume_round(tab, Round.replayed(laid, shots[..7], mulligans))
    pull_back(tab, degrees, power)
    tab.pointer_up()
    expected.best[hole] = Score.of(Round.replayed(laid, shots, mulligans))
    expected.journeys[hole] = Journey { shots, mulligans }
    expect json.decode<Card>(tab.stored(:local, "scorecard") else "") == expected
  }
}

fn watch_link(tab: BrowserTab) -> Text? {
  tab.click("Scorecard")
  address = if tab.is_visible("Watch") { tab.attribute("Watch", "href") } else { none }
  tab.click("Close")
  address
}

const line_link = "?hole=1&watch={line_shots}_0m"
const miss_link = "?hole=1&watch=351x23_30x68_324x39_1x69_101x21_18x32_346x31_250x5_0m"

test "the card keeps the journey of the best finish, and the earlier of two that are equal" {
  set_time_limit(180s)
  tab = open_game()
  play(tab, line_with_putt(250, 5))
  reload(tab)
  expect card_rows(tab) == ["Hole 1 1.5 m away 0 Watch"] and watch_link(tab) == miss_link
  play(tab, winning_line)
  expect watch_link(tab) == line_link
  tab.click("Start over")
  play(tab, line_with_putt(70, 30))
  expect tab.is_visible("Holed in a perfect eight!") and watch_link(tab) == line_link
}

test "a score from before journeys were kept has no link until it's equaled" {
  set_time_limit(180s)
  tab = open_game()
  tab.store(:local, "scorecard", `{"best":[[1,{"centimeters":151,"mulligans":0}]]}`)
  reload(tab)
  expect card_rows(tab) == ["Hole 1 1.5 m away 0"]
  play(tab, line_with_putt(250, 6))
  expect card_rows(tab) == ["Hole 1 1.5 m away 0"] and watch_link(tab) is none
  tab.click("Start over")
  play(tab, line_with_putt(250, 5))
  expect watch_link(tab) == miss_link
}

test "Watch shows the best journey on the hole that's being played, and spares my round" {
  set_time_limit(180s)
  tab = open_game()
  play(tab, winning_line)
  tab.click("Start over")
  play(tab, winning_line[..2])
  kept = tab.stored(:local, "scorecard")
  tab.click("Scorecard")
  follow(tab, "Watch")
  expect tab.count(role(:dialog)) == 0 and readout(tab)[1] == "1 of 8"
  expect status(tab)
    == "Holed in a perfect eight! Shared journey 401 m afloat, 7 banks, 0 mulligans"
  tab.back()
  wait_for_hole()
  expect readout(tab) == ["Bay", "3 of 8", "16 m", "81 m"]
  expect tab.stored(:local, "scorecard") == kept
}

test "the whole of a row shows on any screen, with its Watch link" {
  tab = open_game(has_touch: true)
  var kept = Card {}
  kept.record(drives(998, 120))
  tab.store(:local, "scorecard", json.encode(kept))
  tab.click("Scorecard")
  for (width, height) in [(960, 540), (480, 320), (390, 800), (389, 800), (320, 500)] {
    tab.resize(width, height)
    (link, dialog) = (tab.bounding_box("Watch"), tab.bounding_box(role(:dialog)))
    expect link.x + link.width < dialog.x + dialog.width
    expect not tab.overflows_horizontally(css("dialog :is(div, td)"))
  }
}

// The gaps between the words of neighboring columns, in the headings and then in the only row.
fn column_gaps(tab: BrowserTab) -> List<F64> {
  headings = ["Hole", "Best finish", "Mulligans", "Journey"].map(
    words => tab.bounding_box(css("th span", text: words))
  )
  cells = tab.bounding_boxes(css("td > *"))
  expect cells.size == 4
  [headings.list(), cells].flat_map(
    row => List.filled_by(3, i => row[i + 1].x - row[i].x - row[i].width)
  )
}

test "on a screen that's 390 pixels wide or more, the columns' words are 16 pixels apart" {
  set_time_limit(180s)
  (is_widest, has_touch) = (each(false, true), each(false, true))
  tab = open_game(has_touch: has_touch)
  if is_widest {
    var kept = Card {}
    kept.record(drives(998, 120))
    tab.store(:local, "scorecard", json.encode(kept))
  } else {
    play(tab, winning_line)
  }

  tab.click("Scorecard")
  for (width, height) in [(390, 800), (430, 930), (479, 800), (480, 320), (960, 540)] {
    tab.resize(width, height)
    expect column_gaps(tab).all(gap => gap >= 16.0)
  }
}
