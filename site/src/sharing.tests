import test_tabs { css, open_blank_tab, role, wait }
import ./link { line_shots }
import ./player { go, open_game, play, press_share, status }
import ./round { winning_line }

with test_tabs

test "Share copies a whole link, which shows the same round in a browser with nothing saved" {
  set_time_limit(180s)
  tab = open_game(address: "/?from=chat#top")
  play(tab, winning_line[..1])
  expect not tab.is_visible("Share")
  tab.click("Mulligan")
  play(tab, winning_line)
  address = press_share(tab)
  expect address == "/?hole=1&watch={line_shots}_1m"
  wait(4s)
  expect not tab.is_visible("Link copied")

  friend = open_blank_tab(browser: "friend")
  friend.set_frame_rate(4)
  go(friend, address)
  expect status(friend) == "Holed! Shared journey 401 m afloat, 7 banks, 1 mulligan"
  expect press_share(friend) == address and player.card_rows(friend).is_empty()
}

type Refusing {}

Refusing is Copier {
  fn write(self, _text: Str) -> Copier.write { :refused }
}

test "a link that the browser won't copy is shown instead" with Copier = Refusing {} {
  address = "/?hole=7&watch={line_shots.replace("351x", "180.5x")}_2m"
  tab = open_game(address: address)
  tab.click("Share")
  field = css("dialog input")
  expect tab.value(field).starts_with("http") and tab.value(field).ends_with(address)
  expect tab.is_focused(field) and not tab.is_visible("Link copied")
  tab.click("Close")
  expect tab.count(role(:dialog)) == 0
}
