import json
import test_tabs { BrowserTab, css, role, wait }
import ./player { open_game, play, readout }
import ./round { winning_line }

with test_tabs

fn card_rows(tab: BrowserTab) -> List<Text> {
  tab.click("Scorecard")
  rows = tab.texts(css("tbody tr"))
  tab.click("Close")
  rows
}

test "the card keeps the best finish, through worse ones and a reload" {
  set_time_limit(180s)
  tab = open_game()
  tab.click("Scorecard")
  expect tab.is_visible("Finish a hole, and your best result will be kept here.")
  tab.press("escape")
  play(tab, winning_line[..7])
  play(tab, [(250, 5)])
  expect tab.is_visible("1.5 m from the flag") and card_rows(tab) == ["Hole 1 1.5 m away 0"]
  for last_shot in [winning_line[7], (250, 5), winning_line[7]] {
    tab.click("Mulligan")
    play(tab, [last_shot])
    expect card_rows(tab) == ["Hole 1 Holed 1"]
  }

  tab.reload()
  expect card_rows(tab) == ["Hole 1 Holed 1"]
}

test "results from another tab are listed in order, and each leads to its hole" {
  tab = open_game()
  var other = Card {}
  other.record(12, Score { centimeters: 340, mulligans: 0 })
  other.record(7, Score { centimeters: 0, mulligans: 2 })
  tab.store(:local, "scorecard", json.encode(other))
  expect card_rows(tab) == ["Hole 7 Holed 2", "Hole 12 3.4 m away 0"]
  tab.click("Scorecard")
  tab.click("Hole 12")
  wait(1s)
  expect tab.address() == "/?hole=12" and tab.count(role(:dialog)) == 0
}
