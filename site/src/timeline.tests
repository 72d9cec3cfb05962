import ./ball { Power, Shot }
import ./round { round_at_sea, round_on, winning_round }

fn wild_round() -> Round {
  var played = round_on(1)
  while played.play(Shot { bearing: 200.0 + 10.0 * F64(played.stage()), power: 100 }) {}

  played
}

fn shows_whole_ball(lens: Lens, pose: Pose) -> Bool {
  (at, radius) = (lens.to_screen(pose.position), pose.radius() * lens.scale())
  radius <= at.x <= lens.size.x - radius and radius <= at.y <= lens.size.y - radius
}

test "the ball keeps its size while it rolls, and halves where it stops" {
  played = winning_round()
  for stage, rolled in played.rolls {
    (rolling, halving) = (pose_at(played, F64(stage) + 0.7), pose_at(played, F64(stage) + 0.9))
    expect rolling.radius() == F64(rolled.track.radius)
    expect halving.position == rolled.track.end().vector()
    expect rolling.radius() / 2.0 < halving.radius() < rolling.radius()
    expect pose_at(played, F64(stage + 1)).radius() == rolling.radius() / 2.0
  }
}

test "a stroke is shown for as long as it rolls and halves, and then play waits" {
  played = winning_round(strokes: 1)
  var progress = 0.0, seconds = 0.0
  while progress < 1.0 {
    progress = progress_after(played, progress, 0.01)
    seconds += 0.01
  }

  expect (seconds - played.rolls[0].duration() - 0.6).abs() < 0.03
  expect progress_after(played, progress, 5.0) == 1.0
}

test "the ball is always in view, in play and in the replay" {
  played = if each(true, false) { winning_round() } else { wild_round() }
  for size in [vector(1280.0, 800.0), vector(390.0, 800.0), vector(800.0, 390.0)] {
    for step in 0..=400 {
      progress = F64(step) / 50.0
      pose = pose_at(played, progress)
      expect shows_whole_ball(Lens { camera: framing(played, pose, size), size }, pose)
      expect shows_whole_ball(Lens { camera: replay_camera(played, progress, size), size }, pose)
    }
  }
}

test "the replay is one zoom from the ocean to the rock pool, with no cuts" {
  played = winning_round()
  size = each(vector(1280.0, 800.0), vector(700.0, 330.0))
  var lens = Lens { camera: replay_camera(played, 0.0, size), size }
  widest = lens.scale()
  for frame in 1..=1000 {
    next = Lens { ..lens, camera: replay_camera(played, F64(frame) / 125.0, size) }
    expect 1.0 < next.scale() / lens.scale() < 1.01
    expect (next.to_screen(lens.camera.center) - lens.size / 2.0).length() < 6.0
    lens = next
  }

  expect lens.scale() == 256.0 * widest
}

type Move = strike(degrees: u16, power: Power) | mulligan

test "whatever was played and taken back, the replay visits each lie with the ball in view" (
  moves: List<Move>,
) {
  var played = round_at_sea(0)
  var lies: List<Vector> = [played.position.vector()]
  for move in moves + List.filled(8, Move.strike(90, 100)) {
    match move {
      :strike(degrees, power) => if played.play(Shot { bearing: F64(degrees % 360), power }) {
        lies.push(played.position.vector())
      }
      :mulligan => if played.undo_stroke() { _ = lies.pop() }
    }
  }

  expect List.filled_by(9, stage => pose_at(played, F64(stage)).position) == lies
  for size in [vector(1280.0, 800.0), vector(390.0, 800.0), vector(800.0, 390.0)] {
    for step in 0..=160 {
      progress = F64(step) / 20.0
      lens = Lens { camera: replay_camera(played, progress, size), size }
      expect shows_whole_ball(lens, pose_at(played, progress))
    }
  }
}
