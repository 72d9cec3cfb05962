// Where the panels go, and what they leave in view. buttons.tests has where their buttons go.
import math
import test_tabs { BoundingBox, BrowserTab, TestColor, css, wait }
import ./ball { Shot }
import ./camera
import ./geometry { Point, Vector, direction, vector }
import ./layout { is_sideways_phone, panel_heights }
import ./link { Journey, line_shots }
import ./player {
  color_at, go, is_on, is_under, open_game, play, resting_lens, resume_round, shows_ball,
}
import ./projection { Lens }
import ./round {
  drives, played_east, round_at_sea, round_of, round_on, winning_line, winning_round,
}
import ./screens
import ./timeline

with test_tabs

fn is_in_view(panels: [BoundingBox], size: Vector, at: Vector, radius: F64) -> Bool {
  is_on(size, at, radius) and not is_under(panels, at, radius)
}

fn share_covered(tab: BrowserTab, size: Vector) -> F64 {
  tab.bounding_boxes(css(".panel")).sum(box => box.width * box.height) / (size.x * size.y)
}

test "the panels fit any screen without overlapping" {
  set_time_limit(180s)
  tab = open_game()
  for (width, height) in screens.all {
    tab.resize(width, height)
    boxes = tab.bounding_boxes(css(".panel"))
    expect boxes.size == 3 and not tab.overflows_horizontally(css(".panel"))
    for i, box in boxes {
      expect box.x >= 0.0 and box.x + box.width <= F64(width) and box.y + box.height <= F64(height)
      expect not boxes[..i].any(other => other.overlaps(box))
    }
  }
}

// Rounds at full power toward a distant flag, at each point of the compass.
fn long_rounds() -> List<Round> {
  List.filled_by(8, i => {
    shot = Shot { bearing: 45.0 * F64(i), power: 100 }
    flag = Point { x: 0, y: 0 }.moved(shot.heading() * 9e6)
    var played = round_at_sea(flag.x, south: flag.y)
    while played.play(shot) {}

    played
  })
}

test "no panel hides the ball where it lies or in the replay, whichever way the hole runs" {
  set_time_limit(180s)
  (is_replay, has_touch) = (each(false, true), each(false, true))
  tab = open_game(has_touch: has_touch)
  if is_replay { play(tab, winning_line) }
  moments = if is_replay {
    List.filled_by(81, i => F64(i) / 10.0)
  } else {
    List.filled_by(8, i => F64(i))
  }

  rounds = long_rounds()
  for (width, height) in screens.all {
    tab.resize(width, height)
    (panels, size) = (tab.bounding_boxes(css(".panel")), vector(F64(width), F64(height)))
    for played in rounds {
      for progress in moments {
        pose = timeline.pose_at(played, progress)
        placed = if is_replay {
          camera.in_replay(played, progress, size)
        } else {
          camera.framing(played, pose, size)
        }

        lens = Lens { camera: placed, size }
        expect not is_under(panels, lens.to_screen(pose.position), pose.radius() * lens.scale())
      }
    }
  }
}

test "on a phone that's held sideways, the ball on the tee isn't hidden by the dock" {
  tab = open_game()
  tab.resize(700, 330)
  wait(4s)
  (played, size) = (winning_round(strokes: 0), vector(700.0, 330.0))
  lens = resting_lens(played, size: size)
  at = lens.to_screen(played.position.vector())
  expect shows_ball(tab, at, 16.0)
  expect not is_under(tab.bounding_boxes(css(".panel")), at, 16.0)
}

test "on a sideways phone, the ball and the whole ring show, and so does most of the course" {
  set_time_limit(120s)
  (width, height, strokes) = each((667, 331, 0), (740, 360, 2), (568, 320, 0))
  tab = open_game()
  play(tab, winning_line[..strokes])
  tab.resize(width, height)
  wait(4s)
  (played, size) = (winning_round(strokes: strokes), vector(F64(width), F64(height)))
  (lens, panels) = (resting_lens(played, size: size), tab.bounding_boxes(css(".panel")))
  (at, radius) = (lens.to_screen(played.position.vector()), lens.ball_pixels())
  mark = lens.to_screen(played.course.legs[strokes].mark.vector())
  expect shows_ball(tab, at, radius) and is_in_view(panels, size, at, radius)
  expect is_in_view(panels, size, mark, 1.2 * radius + 1.0)
  for side in [vector(0.0, -1.0), vector(1.0, 0.0), vector(0.0, 1.0), vector(-1.0, 0.0)] {
    rim = List.filled_by(5, i => color_at(tab, mark + side * (radius + F64(i))))
    expect rim.has(TestColor { r: 255, g: 212, b: 94, a: 255 })
  }

  expect share_covered(tab, size) <= 0.25
}

fn encloses(outer: BoundingBox, inner: BoundingBox) -> Bool {
  outer.x <= inner.x
    and outer.y <= inner.y
    and inner.x + inner.width <= outer.x + outer.width
    and inner.y + inner.height <= outer.y + outer.height
}

// Each of these is shown whole on a panel, and none overlaps another.
fn expect_legible(tab: BrowserTab, size: Vector, parts: Str, count: Int) {
  (panels, boxes) = (tab.bounding_boxes(css(".panel")), tab.bounding_boxes(css(parts)))
  whole = BoundingBox { x: 0.0, y: 0.0, width: size.x, height: size.y }
  expect boxes.size == count and panels.all(panel => encloses(whole, panel))
  expect not tab.overflows_horizontally(css(parts))
  for i, box in boxes {
    expect box.height >= 12.0 and panels.any(panel => encloses(panel, box))
    expect not boxes[..i].any(other => other.overlaps(box))
  }
}

test "on any sideways phone, the panels show all that play needs in a quarter of the screen" {
  set_time_limit(180s)
  tab = open_game(has_touch: each(false, true))

  // Between them, these have the longest of each figure, and each advice that stays up.
  lost = drives(999, 1).as_far_as(3)
  for (played, key) in [
    (round_on(1), "escape"), (round_on(1), "f"), (round_on(1), "up"), (lost, "escape"),
    (winning_round(strokes: 6), "escape"), (winning_round(strokes: 7), "escape"),
  ] {
    resume_round(tab, played)
    tab.press(key)
    for (width, height) in screens.sideways {
      tab.resize(width, height)
      size = vector(F64(width), F64(height))
      expect share_covered(tab, size) <= 0.25
      expect_legible(tab, size, ".panel :is(dt, dd, p, button, strong)", 16)
    }
  }
}

test "on any sideways phone, the replay's verdict and controls are shown whole" {
  set_time_limit(180s)
  tab = open_game(has_touch: true)
  resume_round(tab, drives(998, 120).as_far_as(7))
  play(tab, [(180, 100)])
  for (width, height) in screens.sideways {
    tab.resize(width, height)
    expect_legible(tab, vector(F64(width), F64(height)), ".dock :is(h2, p, button, input)", 8)
  }
}

// On every screen, the panels keep to the room that the camera leaves them, and are legible.
fn expect_fit(tab: BrowserTab, parts: Str, count: Int, is_play: Bool = false) {
  for (width, height) in screens.all {
    tab.resize(width, height)
    (size, panels) = (vector(F64(width), F64(height)), tab.bounding_boxes(css(".panel")))
    (top, dock) = panel_heights(size)
    expect panels[..2].all(panel => panel.y + panel.height <= top) and panels[2].y >= size.y - dock
    expect not panels[0].overlaps(panels[1])
    if is_play and is_sideways_phone(size) { expect share_covered(tab, size) <= 0.25 }
    expect_legible(tab, size, parts, count)
  }
}

const replay_parts = ".panel :is(dt, dd), .dock :is(h2, strong, p, button, input)"

test "on any screen, the panels fit a match that's being played, and a damaged link" {
  set_time_limit(300s)
  tab = open_game(has_touch: each(false, true))

  // Between them, these have the longest of each figure and heading.
  for (mine, rival) in [
    (drives(999, 0).as_far_as(7), drives(999, 0)),
    (winning_round(strokes: 7), drives(1, 0)),
  ] {
    resume_round(tab, mine, rival: rival)
    expect_fit(tab, ".panel :is(dt, dd, p, button, strong)", 18, is_play: true)
  }

  go(tab, "/?hole=2&watch=eagle")
  expect_fit(tab, ".dock :is(p, button)", 4, is_play: true)
  expect_fit(tab, ".dock strong", 1)
}

test "on any screen, the panels fit a match's result" {
  set_time_limit(300s)
  tab = open_game(has_touch: each(false, true))
  for (mine, putt, rival) in [
    (drives(998, 121), (180, 100), drives(998, 120)),
    (winning_round(), (70, 29), drives(1, 0)),
  ] {
    tab.resize(960, 540)
    resume_round(tab, mine.as_far_as(7), rival: rival)
    play(tab, [putt])
    expect_fit(tab, replay_parts, 18)
  }
}

test "on any screen, the panels fit a result that's given to the centimeter" {
  set_time_limit(300s)
  tab = open_game(has_touch: each(false, true))
  rival = round_of(List.filled(7, (180, 100)) + [(180, 99)], mulligans: 120, hole: 998)
  resume_round(tab, drives(998, 121).as_far_as(7), rival: rival)
  play(tab, [(180, 100)])
  expect tab.texts(css(".verdict :is(h2, strong, .rival)")) == [
    "1,466.83 m from the flag",
    "Your rival wins",
    "Your rival finished 1,466.79 m away with 120 mulligans",
  ]
  expect_fit(tab, replay_parts, 18)
}

test "on any screen, the panels fit a shared journey, whatever count its link gives" {
  set_time_limit(300s)
  tab = open_game(has_touch: each(false, true))
  go(tab, "/?hole=1&watch={line_shots}_0m")
  expect_fit(tab, replay_parts, 13)

  // The summary of so many mulligans takes another line where it doesn't fit.
  go(tab, "/{Journey.of(drives(999, 1 << 56)).watch_address(999)}")
  expect_fit(tab, ".dock :is(h2, strong, button, input)", 6)
}

test "on a sideways phone, a match that's adrift can be read, and my ball covers the rival's" {
  set_time_limit(180s)
  tab = open_game()
  resume_round(tab, round_on(1), rival: drives(1, 0))
  play(tab, [(180, 100), (180, 100)])
  tab.resize(568, 320)
  wait(4s)
  (played, size) = (drives(1, 0).as_far_as(2), vector(568.0, 320.0))
  expect player.readout(tab) == ["Adrift", "3 of 8", "16 m", "1,172 m", "1,172 m"]
  expect_legible(tab, size, ".panel :is(h2, dt, dd, p, button, strong)", 19)
  expect share_covered(tab, size) <= 0.25

  lens = resting_lens(played, size: size)
  (at, radius) = (lens.to_screen(played.position.vector()), lens.ball_pixels())
  expect is_in_view(tab.bounding_boxes(css(".panel")), size, at, radius)
  for i in 0..8 {
    color = color_at(tab, at + direction(F64(i) * math.tau / 8.0) * (radius - 2.0))
    expect player.is_pale(color) and color.g >= color.r
  }
}

// Lies on the tee and before the putt, with the target up to 24 radii away in each direction.
fn lies_at_sea() -> List<Round> {
  var lies = List<Round>()
  for strokes in [0, 7] {
    drifted = played_east(round_at_sea(0), strokes, 1)
    for i in 0..16 * 12 {
      away = direction(F64(i % 16) * math.tau / 16.0) * F64((2 + 2 * (i / 16)) * drifted.radius)
      flag = Point { x: drifted.position.x, y: 0 }.moved(away)
      lies.push(played_east(round_at_sea(flag.x, south: flag.y), strokes, 1))
    }
  }

  lies
}

// Tries the ball at every other pixel of the screen.
fn can_show(size: Vector, shows_both_at: fn(Vector) -> Bool) -> Bool {
  for y in 0..size.y.to_int_clamped() by 2 {
    for x in 0..size.x.to_int_clamped() by 2 {
      if shows_both_at(vector(F64(x), F64(y))) { return true }
    }
  }

  false
}

test "on any sideways phone, the ball and its target both show whenever any view could show them" {
  set_time_limit(180s)
  tab = open_game()
  lies = lies_at_sea() + List.filled_by(8, strokes => winning_round(strokes: strokes))
  for (width, height) in screens.sideways {
    tab.resize(width, height)
    (panels, size) = (tab.bounding_boxes(css(".panel")), vector(F64(width), F64(height)))
    for played in lies {
      lens = resting_lens(played, size: size)
      (at, radius) = (lens.to_screen(played.position.vector()), lens.ball_pixels())
      target = lens.to_screen(played.course.legs[played.stage()].mark.vector())

      // The ring swells to 1.19 radii, and its line is 2.5 pixels wide.
      extent = if played.stage() == 7 { 1.5 * radius } else { 1.19 * radius + 1.25 }
      expect lens.camera.zoom == F64(played.stage()) and is_in_view(panels, size, at, radius)
      expect is_in_view(panels, size, target, extent) or not can_show(size, other => {
        is_in_view(panels, size, other + target - at, extent)
          and is_in_view(panels, size, other, radius)
      })
    }
  }
}
