import test_tabs { BoundingBox, BrowserTab, TestColor, css, wait }
import ./camera { Lens }
import ./geometry { Vector, vector }
import ./journey
import ./player { color_at, is_under, open_game, play, shows_ball }
import ./round { winning_line, winning_round }

with test_tabs

fn resting_lens(played: Round, size: Vector) -> Lens {
  Lens { camera: journey.framing(played, journey.pose_at(played, F64(played.stage())), size), size }
}

fn is_in_view(panels: [BoundingBox], size: Vector, at: Vector, radius: F64) -> Bool {
  radius <= at.x <= size.x - radius
    and radius <= at.y <= size.y - radius
    and not is_under(panels, at, radius)
}

fn share_covered(tab: BrowserTab, size: Vector) -> F64 {
  tab.bounding_boxes(css(".panel")).sum(box => box.width * box.height) / (size.x * size.y)
}

test "on a sideways phone, the ball and the whole ring show, and so does most of the course" {
  set_time_limit(120s)
  (width, height, strokes) = each((667, 331, 0), (740, 360, 2), (568, 320, 0))
  tab = open_game()
  play(tab, winning_line[..strokes])
  tab.resize(width, height)
  wait(4s)
  (played, size) = (winning_round(strokes: strokes), vector(F64(width), F64(height)))
  (lens, panels) = (resting_lens(played, size), tab.bounding_boxes(css(".panel")))
  (at, radius) = (lens.to_screen(played.position.vector()), lens.ball_pixels())
  mark = lens.to_screen(played.course.legs[strokes].mark.vector())
  expect shows_ball(tab, at, radius) and is_in_view(panels, size, at, radius)
  expect is_in_view(panels, size, mark, 1.2 * radius + 1.0)
  for side in [vector(0.0, -1.0), vector(1.0, 0.0), vector(0.0, 1.0), vector(-1.0, 0.0)] {
    rim = List.filled_by(5, i => color_at(tab, mark + side * (radius + F64(i))))
    expect rim.has(TestColor { r: 255, g: 212, b: 94, a: 255 })
  }

  expect share_covered(tab, size) <= 0.25
}
