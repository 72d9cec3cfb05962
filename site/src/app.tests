import test_tabs { BrowserTab, TestColor, wait }
import ./ball { Shot }
import ./geometry { Point, Vector, vector }
import ./player {
  canvas, color_at, is_pale, open_game, play, pull_back, readout, resting_lens, screen, shows_ball,
  status, stroke_and_ball, tee_advice, usual_advice, wait_for_frames,
}
import ./round { Round, winning_line, winning_round }
import ./sounding { nearest_land }
import ./tile { painted_colors }

with test_tabs

fn on_screen(played: Round, point: Point) -> Vector {
  resting_lens(played).to_screen(point.vector())
}

// How much greener the page shows a pixel than the coast was painted there.
fn green_added(tab: BrowserTab, played: Round, pixel: Vector) -> Int {
  place = resting_lens(played).to_world(pixel)
  color_at(tab, pixel).g - painted_colors([place], played.stage())[0].g
}

test "the ball and the flag are drawn where the rules have them, before and after a stroke" {
  strokes = each(0, 1)
  tab = open_game()
  play(tab, winning_line[..strokes])
  wait(3s)
  played = winning_round(strokes: strokes)
  expect shows_ball(tab, on_screen(played, played.position), 24.0)
  foot = color_at(tab, on_screen(played, played.course.flag()))
  expect (foot.r, foot.g, foot.b) == (255, 77, 61)
}

test "a tap, or a pull that's taken back to where it began, isn't a stroke" {
  tab = open_game()
  tab.click(canvas())
  pull_back(tab, 90, 50)
  expect status(tab) == "Bearing 90.0°, power 50%"
  tab.point_at(canvas(), 483.0, 270.0)
  tab.pointer_up()
  wait(4s)
  expect stroke_and_ball(tab) == ["1 of 8", "64 m"] and tab.is_disabled("Mulligan")
}

test "a pull that begins while the ball is rolling isn't a second stroke" {
  tab = open_game()
  pull_back(tab, 45, 76)
  tab.pointer_up()
  pull_back(tab, 90, 50)
  expect stroke_and_ball(tab) == ["1 of 8", "64 m"]
  wait(4s)
  tab.pointer_up()
  wait(4s)
  expect stroke_and_ball(tab) == ["2 of 8", "32 m"]
}

test "an interrupted touch is dropped" {
  tab = open_game()
  tab.finger_down(canvas(), 480.0, 200.0)
  tab.finger_move(canvas(), 480.0, 293.0)
  expect status(tab) == "Bearing 0.0°, power 50%"
  tab.cancel_touch()
  wait(4s)
  expect stroke_and_ball(tab) == ["1 of 8", "64 m"]
  expect status(tab) == tee_advice
}

test "a hopeless drive is pointed out, and a mulligan undoes it" {
  tab = open_game()
  on_the_tee = readout(tab)
  play(tab, [(250, 100)])
  expect status(tab) == "The flag is out of reach now. Take a mulligan?"
  tab.click("Mulligan")
  expect readout(tab) == on_the_tee and tab.is_disabled("Mulligan")
  tab.click("Start over")
  expect tab.is_disabled("Start over")
}

// These are on land in the first hole's opening view, so nothing swims or ripples over them.
fn land_colors(tab: BrowserTab) -> List<TestColor> {
  List.filled_by(12, i => color_at(tab, vector(700.0 + 20.0 * F64(i), 30.0 + 25.0 * F64(i))))
}

test "a look at the flag costs no stroke, and the coast is the same on the way back" {
  tab = open_game()
  wait(4s)
  before = land_colors(tab)
  tab.click("See the flag")
  wait(7s)
  expect color_at(tab, screen / 2.0) == TestColor { r: 255, g: 77, b: 61, a: 255 }
  expect land_colors(tab) != before
  pull_back(tab, 90, 50)
  tab.pointer_up()
  wait(9s)
  expect land_colors(tab) == before
  expect stroke_and_ball(tab) == ["1 of 8", "64 m"]
}

test "the coast is the same after a trip so long that its tiles were thrown away" {
  set_time_limit(180s)
  tab = open_game()
  wait(4s)
  before = land_colors(tab)

  // Three holes, seen from tee to flag, take more tiles than the atlas keeps.
  for _ in 0..3 {
    tab.click("See the flag")
    wait(9s)
    tab.click("Next hole")
    wait(8s)
    expect land_colors(tab) != before
  }

  for _ in 0..3 { tab.click("Previous hole") }

  wait(10s)
  expect land_colors(tab) == before
}

test "the gold ring is where the caddie would have this stroke end" {
  tab = open_game()
  play(tab, winning_line[..1])
  wait(3s)
  played = winning_round(strokes: 1)
  mark = on_screen(played, played.course.legs[1].mark)
  for side in [-1.0, 1.0] {
    rim = List.filled_by(5, i => color_at(tab, mark + vector(side * F64(26 + i), 0.0)))
    expect rim.has(TestColor { r: 255, g: 212, b: 94, a: 255 })
  }
}

test "the preview's ring is where a clear shot stops" {
  tab = open_game()
  wait(3s)
  played = winning_round(strokes: 0)

  // Half power goes nine radii, so the ring's far side is ten radii to the west.
  far_side = on_screen(played, played.position) - vector(240.0, 0.0)
  expect not is_pale(color_at(tab, far_side))
  pull_back(tab, 270, 50)
  wait_for_frames(2)
  expect is_pale(color_at(tab, far_side))
}

test "the preview of a shot that banks has its ring at the bank" {
  tab = open_game()
  wait(3s)
  played = winning_round(strokes: 0)
  preview = played.try_out(Shot { bearing: 45.0, power: 100 }, stops_at_land: true)
  shore = preview.banks[0].shore
  outward = shore.toward(preview.track.end()).normalize_or_zero()
  seaward_side = on_screen(played, preview.track.end()) + outward * 24.0
  expect not is_pale(color_at(tab, seaward_side))
  pull_back(tab, 45, 100)
  wait_for_frames(2)
  expect is_pale(color_at(tab, seaward_side))
}

test "the eighth stroke is announced, and the whirlpool is drawn as wide as the cup" {
  set_time_limit(180s)
  tab = open_game()
  play(tab, winning_line[..6])
  expect status(tab) == usual_advice
  play(tab, winning_line[6..7])
  expect status(tab) == "Last stroke. Roll gently into the whirlpool."
  wait(4s)

  // The rim is a radius and a half from the flag, which is 36 pixels.
  played = winning_round(strokes: 7)
  for (pixels, is_shaded) in [(33.0, true), (39.0, false)] {
    pixel = on_screen(played, played.course.flag()) + vector(0.0, pixels)
    lost = -green_added(tab, played, pixel)
    expect (lost > 10) == is_shaded
  }
}

test "random clicks and keys never break the page" {
  set_time_limit(180s)
  open_game().run_random_steps(40)
}

test "water that's just off the shore is shown as water" {
  tab = open_game()
  wait(4s)
  lens = resting_lens(winning_round(strokes: 0))
  four_pixels = (4.0 / lens.scale()).to_int_clamped(0, 1 << 20)
  var checked = 0

  // These columns are to the east of the flag and the caddie's marks.
  for x in 540..960 by 7 {
    for y in 100..400 by 7 {
      pixel = vector(F64(x), F64(y))
      place = Point { x: 0, y: 0 }.moved(lens.to_world(pixel))
      if nearest_land(place, four_pixels) is not none
          or nearest_land(place, 2 * four_pixels) is none {
        continue
      }

      color = color_at(tab, pixel)
      expect color.b > color.r
      checked += 1
    }
  }

  expect checked > 30
}

test "the fairway tints the water round the ball, and not a lagoon that it can't get into" {
  tab = open_game()
  wait(4s)
  played = winning_round(strokes: 0)
  beside_ball = on_screen(played, played.position) + vector(70.0, 0.0)
  for (pixel, is_tinted) in [(beside_ball, true), (vector(403.0, 195.0), false)] {
    added = green_added(tab, played, pixel)
    expect if is_tinted { added > 15 } else { added.abs() < 4 }
  }
}
