import random
import test_tabs { BoundingBox, BrowserTab, TestColor, css, wait }
import ./geometry { Vector, vector }
import ./player {
  color_at, is_on, is_pale, is_under, open_game, play, replay_lens, resting_lens, screen,
}
import ./round { drives, round_on }
import ./timeline

with test_tabs

const flag_red = TestColor { r: 255, g: 77, b: 61, a: 255 }

test "a pointer at the edge shows the way to a flag that's off the screen" {
  tab = open_game()
  play(tab, [(180, 100)])
  wait(4s)

  // The flag is nearly due north, and the pointer stays 160 pixels from the top.
  expect color_at(tab, vector(474.0, 157.0)) == flag_red

  // On a phone, that's below the toolbar.
  tab.resize(360, 620)
  expect not is_under(tab.bounding_boxes(css(".panel")), vector(180.0, 160.0), 17.0)
}

// The pixels that have the pointer's color, in the middle of the top half of the screen.
fn red_pixels(tab: BrowserTab, size: Vector) -> List<Vector> {
  var found = List<Vector>()
  for y in 0..size.y.to_int_clamped() / 2 by 6 {
    for x in -72..=72 by 6 {
      pixel = vector(size.x / 2.0 + F64(x), F64(y))
      if color_at(tab, pixel) == flag_red { found.push(pixel) }
    }
  }

  found
}

test "after drives out to sea, the pointer is clear of the panels, and of the ball in the replay" {
  set_time_limit(180s)
  tab = open_game()
  play(tab, [(180, 100)])
  tab.resize(667, 331)
  wait(4s)
  (panels, on_phone) = (tab.bounding_boxes(css(".panel")), red_pixels(tab, vector(667.0, 331.0)))
  expect on_phone.size > 8 and on_phone.all(pixel => not is_under(panels, pixel, 2.0))

  tab.resize(960, 540)
  play(tab, List.filled(7, (180, 100)))
  tab.type("Journey", "1.98")
  wait(1s)
  played = drives(1, 0)
  lens = replay_lens(played, 1.98)
  (ball, red) = (timeline.pose_at(played, 1.98).ball_on(lens), red_pixels(tab, screen))
  expect red.size > 8 and red.all(pixel => (pixel - ball.center).length() > ball.radius + 2.0)
  expect is_pale(color_at(tab, ball.center))
  shown = toward(lens.to_screen(played.course.flag().vector()), screen, [], [ball])
  expect shown is some(north)
    and north.heading.y < -0.99
    and red.all(pixel => (pixel - north.at).length() < 17.0)
}

fn box_of(panel: BoundingBox) -> Box {
  corner = vector(panel.x, panel.y)
  Box { north_west: corner, south_east: corner + vector(panel.width, panel.height) }
}

test "wherever the flag and the ball are, a hidden flag has a pointer that's clear of everything" {
  set_time_limit(180s)
  (has_touch, is_replay) = (each(false, true), each(false, true))
  tab = open_game(has_touch: has_touch)
  if is_replay { play(tab, List.filled(8, (180, 10))) }
  var dice = random.new(1)
  for (width, height) in [
    (1920, 1080), (960, 540), (810, 431), (650, 440), (500, 440), (932, 430), (667, 331),
    (568, 320), (480, 320), (768, 1024), (390, 800), (320, 500),
  ] {
    tab.resize(width, height)
    (panels, size) = (tab.bounding_boxes(css(".panel")), vector(F64(width), F64(height)))
    for _ in 0..1000 {
      flag = (vector(dice.float(), dice.float()) * 2.0 - 0.5) * size
      pieces = List.filled_by(3, _ => Disc {
        center: vector(dice.float(), dice.float()) * size,
        radius: (size.x * size.y).sqrt() / 30.0 * (0.5 + 1.5 * dice.float()),
      })

      found = toward(flag, size, panels.map(box_of), pieces)
      expect (found is none) == (is_on(size, flag, 0.0) and not is_under(panels, flag, 1e-6))
      shown = found else continue
      expect is_on(size, shown.at, 17.0) and not is_under(panels, shown.at, 17.0)
      expect pieces.all(piece => (piece.center - shown.at).length() > piece.radius + 17.0)
      expect shown.heading.dot((flag - shown.at).normalize_or_zero()) > 0.999
    }
  }
}

test "a flag gets a pointer while its foot is under a panel, and not once it's in the clear" {
  set_time_limit(180s)
  tab = open_game()
  played = round_on(1)
  for (width, height, is_hidden) in [(900, 300, true), (960, 440, false)] {
    tab.resize(width, height)
    wait(4s)
    size = vector(F64(width), F64(height))
    foot = resting_lens(played, size: size).to_screen(played.course.flag().vector())
    expect is_on(size, foot, 0.0)
    expect is_under(tab.bounding_boxes(css(".panel")), foot, 1.0) == is_hidden

    // The flag's own red is all at or above its foot.
    expect red_pixels(tab, size).any(pixel => pixel.y > foot.y + 5.0) == is_hidden
  }
}
