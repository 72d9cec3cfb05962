import test_tabs { css, role, wait }
import ./geometry { units_per_meter }
import ./player { open_game, pull_back, readout }
import ./round { round_on }

with test_tabs

fn on_the_tee(hole: course.Hole) -> List<Text> {
  laid = round_on(hole).course
  units = F64(laid.flag().x - laid.tee().x).hypot(F64(laid.flag().y - laid.tee().y))
  ["Ocean", "1 of 8", "64 m", "{(units / F64(units_per_meter)).to_fixed(0)} m"]
}

test "the address chooses the hole, and one that makes no sense gives the first" {
  (asked, hole) = each(("999", 999), ("1000", 1), ("eagle", 1))
  tab = open_game(address: "/?hole={asked}")
  expect tab.is_visible("Hole {hole}") and readout(tab) == on_the_tee(hole)
  expect tab.is_disabled(if hole == 1 { "Previous hole" } else { "Next hole" })
}

test "skipping holes while a ball rolls ends on the last one's tee, and Back returns" {
  tab = open_game()
  pull_back(tab, 10, 90)
  tab.pointer_up()
  tab.click("Next hole")
  tab.click("Next hole")
  wait(4s)
  expect tab.address() == "/?hole=3" and readout(tab) == on_the_tee(3)
  tab.back()
  wait(1s)
  expect tab.is_visible("Hole 2") and readout(tab) == on_the_tee(2)
}

test "sound that's turned off stays off after a reload" {
  tab = open_game()
  tab.click("Turn sound off")
  tab.reload()
  tab.click("Turn sound on")
  expect tab.is_visible("Turn sound off")
}

test "the help lists the keys, which do nothing while it's open" {
  tab = open_game()
  tab.click("How to play")
  expect tab.has_text(role(:dialog), "Take a mulligan")
  expect ["Aim 0.1° to the left", "Aim 0.1° to the right"].all(words => tab.is_visible(words))
  expect ["A", "D"].all(key => tab.texts(css("dialog kbd")).has(key))
  expect ["hands the shot back", "copies a link", "starts a match"].all(
    words => tab.has_text(role(:dialog), words)
  )
  for key in ["up", "d", "space", "escape"] { tab.press(key) }

  wait(4s)
  expect tab.count(role(:dialog)) == 0 and readout(tab) == on_the_tee(1)
}

test "the whole of the help shows in a small window" {
  tab = open_game()
  tab.click("How to play")
  (close, dialog) = (tab.bounding_box("Close"), tab.bounding_box(role(:dialog)))
  expect close.y + close.height < dialog.y + dialog.height
}
