import test_tabs { BrowserTab, css, wait }
import ./camera { Lens }
import ./geometry { Point, Vector, vector }
import ./journey
import ./player { canvas, color_at, is_pale, open_game, play, pull_back, screen, shows_ball }
import ./round { Round, winning_line, winning_round }

with test_tabs

// Where a point is on the screen, once the camera has settled on a round's ball.
fn on_screen(played: Round, point: Point) -> Vector {
  framed = journey.framing(played, journey.pose_at(played, F64(played.stage())), screen)
  Lens { camera: framed, size: screen }.to_screen(point.vector())
}

test "the ball and the flag are drawn where the rules have them, before and after a stroke" {
  strokes = each(0, 1)
  tab = open_game()
  play(tab, winning_line[..strokes])
  wait(3s)
  played = winning_round(strokes: strokes)
  expect shows_ball(tab, on_screen(played, played.position), 24.0)
  foot = color_at(tab, on_screen(played, played.course.flag()))
  expect (foot.r, foot.g, foot.b) == (255, 77, 61)
}
