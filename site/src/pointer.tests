import test_tabs { BrowserTab, TestColor, css, wait }
import ./ball { Shot }
import ./camera { Lens }
import ./geometry { Vector, vector }
import ./journey
import ./player { color_at, is_under, open_game, play, screen, shows_ball }
import ./round { Round, round_on }

with test_tabs

const flag_red = TestColor { r: 255, g: 77, b: 61, a: 255 }

// The pixels that have the pointer's color, in the middle of the top half of the screen.
fn red_pixels(tab: BrowserTab, size: Vector) -> List<Vector> {
  var found = List<Vector>()
  for y in 0..size.y.to_int_clamped() / 2 by 6 {
    for x in -72..=72 by 6 {
      pixel = vector(size.x / 2.0 + F64(x), F64(y))
      if color_at(tab, pixel) == flag_red { found.push(pixel) }
    }
  }

  found
}

test "after drives out to sea, the pointer is clear of the panels, and of the ball in the replay" {
  set_time_limit(180s)
  tab = open_game()
  play(tab, [(180, 100)])
  tab.resize(667, 331)
  wait(4s)
  (panels, on_phone) = (tab.bounding_boxes(css(".panel")), red_pixels(tab, vector(667.0, 331.0)))
  expect on_phone.size > 8 and on_phone.all(pixel => not is_under(panels, pixel, 2.0))

  tab.resize(960, 540)
  play(tab, List.filled(7, (180, 100)))
  tab.type("Journey", "1.98")
  wait(1s)
  shots = List.filled(8, Shot { bearing: 180.0, power: 100 })
  played = Round.replayed(round_on(1).course, shots, 0)
  lens = Lens { camera: journey.replay_camera(played, 1.98, screen), size: screen }
  (ball, red) = (journey.pose_at(played, 1.98).ball_on(lens), red_pixels(tab, screen))
  expect red.size > 8 and red.all(pixel => (pixel - ball.center).length() > ball.radius + 2.0)
  expect shows_ball(tab, ball.center, ball.radius)
}
