import test_tabs { wait }
import ./link
import ./player { follow, open_game, play }
import ./round { winning_line }

type Listener { notes: Int = 0 }

Listener is Speaker {
  fn play(edit self, _from: F64, _to: F64, _loudness: F64, _seconds: F64, _delay: F64) {
    @notes += 1
  }
}

with test_tabs, Speaker = Listener {}

test "no note starts once the sound is off, from the second stroke to the fanfare" {
  set_time_limit(180s)
  tab = open_game()
  play(tab, winning_line[..1])

  // There's one for the stroke, and one as the ball halves.
  expect Speaker.notes == 2
  tab.click("Turn sound off")
  play(tab, winning_line[1..])
  expect tab.is_visible("Holed in a perfect eight!") and Speaker.notes == 2
  tab.click("Turn sound on")
  tab.click("Start over")
  play(tab, winning_line[..1])
  expect Speaker.notes == 4
}

test "a rival's strokes and banks make no sound, and nor does a journey that's watched" {
  set_time_limit(180s)
  tab = open_game(address: "/?hole=1&watch={link.line_shots}_0m")
  wait(13s)
  expect Speaker.notes == 0
  follow(tab, "Play against it")

  // The rival banks seven times and holes out, and my drift does neither.
  play(tab, round.drift)
  expect tab.is_visible("Your rival wins") and Speaker.notes == 16
}
