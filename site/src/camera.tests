import ./ball { Power, Shot }
import ./round { round_at_sea, round_on, winning_round }

const screen = vector(1200.0, 675.0)

test "through a long zoom, the goal only ever moves toward the middle of the screen" {
  goal = Camera { center: vector(3e6, -2e6), zoom: 8.0 }
  var lens = Lens { camera: Camera { center: vector(0.0, 0.0), zoom: 0.0 }, size: screen }
  var off_center = 600.0
  for _ in 0..300 {
    lens.camera = chasing(lens.camera, goal, 1.0 / 60.0)
    now = (lens.to_screen(goal.center) - screen / 2.0).length()
    expect now < off_center
    off_center = now
  }

  expect off_center < 1.0 and lens.camera.zoom > 7.99
}

fn wild_round() -> Round {
  var played = round_on(1)
  while played.play(Shot { bearing: 200.0 + 10.0 * F64(played.stage()), power: 100 }) {}

  played
}

fn shows_whole_ball(lens: Lens, pose: Pose) -> Bool {
  (at, radius) = (lens.to_screen(pose.position), pose.radius() * lens.scale())
  radius <= at.x <= lens.size.x - radius and radius <= at.y <= lens.size.y - radius
}

test "the ball is always in view, in play and in the replay" {
  played = if each(true, false) { winning_round() } else { wild_round() }
  for size in [vector(1280.0, 800.0), vector(390.0, 800.0), vector(800.0, 390.0)] {
    for step in 0..=400 {
      progress = F64(step) / 50.0
      pose = pose_at(played, progress)
      expect shows_whole_ball(Lens { camera: framing(played, pose, size), size }, pose)
      expect shows_whole_ball(Lens { camera: in_replay(played, progress, size), size }, pose)
    }
  }
}

test "the replay is one zoom from the ocean to the rock pool, with no cuts" {
  played = winning_round()
  size = each(vector(1280.0, 800.0), vector(700.0, 330.0))
  var lens = Lens { camera: in_replay(played, 0.0, size), size }
  widest = lens.scale()
  for frame in 1..=1000 {
    next = Lens { ..lens, camera: in_replay(played, F64(frame) / 125.0, size) }
    expect 1.0 < next.scale() / lens.scale() < 1.01
    expect (next.to_screen(lens.camera.center) - lens.size / 2.0).length() < 6.0
    lens = next
  }

  expect lens.scale() == 256.0 * widest
}

type Move = strike(degrees: u16, power: Power) | mulligan

test "whatever was played and taken back, the replay visits each lie with the ball in view" (
  moves: List<Move>,
) {
  var played = round_at_sea(0)
  var lies: List<Vector> = [played.position.vector()]
  for move in moves + List.filled(8, Move.strike(90, 100)) {
    match move {
      :strike(degrees, power) => if played.play(Shot { bearing: F64(degrees % 360), power }) {
        lies.push(played.position.vector())
      }
      :mulligan => if played.undo_stroke() { _ = lies.pop() }
    }
  }

  expect List.filled_by(9, stage => pose_at(played, F64(stage)).position) == lies
  for size in [vector(1280.0, 800.0), vector(390.0, 800.0), vector(800.0, 390.0)] {
    for step in 0..=160 {
      progress = F64(step) / 20.0
      lens = Lens { camera: in_replay(played, progress, size), size }
      expect shows_whole_ball(lens, pose_at(played, progress))
    }
  }
}
