import ./geometry { vector }

const screen = vector(1200.0, 675.0)

test "each ball is 30 pixels in radius at its own zoom" {
  stage = each(0..=8)
  lens = Lens { camera: Camera { center: vector(500.0, -700.0), zoom: F64(stage) }, size: screen }
  edge = vector(500.0 + F64(radius_at(stage)), -700.0)
  expect lens.to_screen(edge) == vector(630.0, 337.5)
  expect lens.to_world(vector(630.0, 337.5)) == edge
}
