import test_tabs { wait }
import ./player { open_game, play, readout }
import ./round { winning_line }

with test_tabs

test "three strokes in, the ball is where it was left after a reload, or another hole" {
  reloads = each(true, false)
  tab = open_game()
  play(tab, winning_line[..3])
  if reloads {
    tab.reload()
  } else {
    tab.click("Next hole")
    tab.click("Previous hole")
  }

  wait(1s)
  expect readout(tab) == ["Lagoon", "4 of 8", "8 m", "33 m"]
}
