const screen = vector(1200.0, 675.0)

test "each ball is 30 pixels in radius at its own zoom" {
  stage = each(0..=8)
  lens = Lens { camera: Camera { center: vector(500.0, -700.0), zoom: F64(stage) }, size: screen }
  edge = vector(500.0 + F64(radius_at(stage)), -700.0)
  expect lens.to_screen(edge) == vector(630.0, 337.5)
  expect lens.to_world(vector(630.0, 337.5)) == edge
}

test "through a long zoom, the goal only ever moves toward the middle of the screen" {
  goal = Camera { center: vector(3e6, -2e6), zoom: 8.0 }
  var lens = Lens { camera: Camera { center: vector(0.0, 0.0), zoom: 0.0 }, size: screen }
  var off_center = 600.0
  for _ in 0..300 {
    lens.camera.chase(goal, 1.0 / 60.0)
    now = (lens.to_screen(goal.center) - screen / 2.0).length()
    expect now < off_center
    off_center = now
  }

  expect off_center < 1.0 and lens.camera.zoom > 7.99
}
