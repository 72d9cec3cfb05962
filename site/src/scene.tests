import test_tabs { BrowserTab, TestColor, wait }
import ./geometry { Point }
import ./link { drift_shots }
import ./player {
  color_at, open_game, play, pull_back, readout, replay_lens, resting_lens, resume_round, screen,
  shows_ball, wait_for_frames,
}
import ./round { round_of }

with test_tabs

// No water has more red than green.
fn is_pink(color: TestColor) -> Bool { color.r > color.g + 20 and color.b > color.g + 20 }

// Whether a see-through ball of this radius, to within two pixels, is drawn here.
fn shows_rival(tab: BrowserTab, at: Vector, radius: F64) -> Bool {
  color_at(tab, at).r < 220 and [vector(1.0, 0.0), vector(-1.0, 0.0)].all(side => {
    is_pink(color_at(tab, at + side * (radius - 2.0)))
      and not is_pink(color_at(tab, at + side * (radius + 2.0)))
  })
}

fn midway(lens: Lens, from: Point, to: Point) -> Vector {
  lens.to_screen(from.vector().mix(to.vector(), 0.5))
}

test "the rival is drawn at my ball's size, with a wake for the strokes so far and no more" {
  set_time_limit(180s)
  tab = open_game(address: "/?hole=1&rival={drift_shots.replace("180x10", "260x20")}_0m")
  (mine, rival) = (round_of([(140, 10)]), round_of([(260, 20), (260, 20)]))
  (tee, first, second) = (rival.course.tee(), rival.rolls[0].track.end(), rival.position)
  play(tab, [(140, 10)])
  wait(3s)
  lens = resting_lens(mine)
  expect shows_ball(tab, lens.to_screen(mine.position.vector()), 24.0)
  expect shows_rival(tab, lens.to_screen(first.vector()), 24.0)
  expect is_pink(color_at(tab, midway(lens, tee, first)))
  expect not is_pink(color_at(tab, midway(lens, first, second)))

  tab.click("Mulligan")
  wait(3s)
  on_tee = resting_lens(round_of([]))
  expect shows_ball(tab, on_tee.to_screen(tee.vector()), 24.0)
  expect not is_pink(color_at(tab, midway(on_tee, tee, first)))
  expect not is_pink(color_at(tab, on_tee.to_screen(first.vector())))
}

test "the rival rolls while my ball does" {
  tab = open_game(address: "/?hole=1&rival={drift_shots}_0m")
  pull_back(tab, 351, 23)
  expect readout(tab)[3..] == ["308 m", "308 m"]
  tab.pointer_up()
  wait_for_frames(2)
  expect readout(tab)[1] == "1 of 8" and "308 m" < readout(tab)[4] < "366 m"
  wait(3s)
  expect readout(tab)[1..] == ["2 of 8", "32 m", "181 m", "366 m"]
}

test "the replay shows both balls, and mine is on top where they overlap" {
  set_time_limit(180s)
  tab = open_game()
  (mine, rival) = (round_of(List.filled(8, (140, 10))), round_of(List.filled(8, (160, 10))))
  resume_round(tab, mine.as_far_as(7), rival: rival)
  play(tab, [(140, 10)])
  for (moment, is_overlapping) in [(0.5, true), (3.5, false)] {
    tab.type("Journey", "{moment}")
    wait(1s)
    lens = replay_lens(mine, moment)
    own = timeline.pose_at(mine, moment).ball_on(lens)
    other = timeline.pose_at(rival, moment).ball_on(lens).center
    expect ((own.center - other).length() < own.radius) == is_overlapping
    expect shows_ball(tab, own.center, own.radius)
    expect is_pink(color_at(tab, other - vector(own.radius - 3.0, 0.0)))
    expect is_overlapping or shows_rival(tab, other, own.radius)
  }
}

test "the flag's pointer keeps clear of the rival's ball" {
  set_time_limit(180s)
  tab = open_game()

  // The flag is far to the north, and the rival lies where its pointer would be.
  (mine, rival) = (round_of([(180, 100)]), round_of(List.filled(8, (177, 74))))
  resume_round(tab, mine, rival: rival)
  wait(4s)
  lens = resting_lens(mine)
  at = lens.to_screen(rival.as_far_as(1).position.vector())
  usual = pointer.toward(lens.to_screen(mine.course.flag().vector()), screen, [], [])
  expect usual is some(shown) and (shown.at - at).length() < 17.0
  expect shows_rival(tab, at, 24.0) and is_pink(color_at(tab, at))
}
