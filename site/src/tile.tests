import ./architect
import ./camera { Camera }
import ./geometry { Point }
import ./sounding { nearest_land }

// Every tone of water has more blue than red, and so has foam. No tone of land has.
fn looks_wet(bytes: [u8], column: Int, row: Int) -> Bool {
  at = (row * tile_pixels + column) * 4
  bytes[at + 2] > bytes[at]
}

test "the painted coast is the one that the ball meets, at every zoom" {
  zoom: Zoom = each(0..=8)
  laid = architect.lay_out(1) else panic("no layout")
  shore = nearest_land(laid.flag(), ball.radius_at(0)) else panic("the flag is on the coast")
  area = tile_at(shore.vector(), zoom)
  bytes = area.paint()
  var wet = 0, wrong = 0
  for row in 0..tile_pixels by 10 {
    for column in 0..tile_pixels by 10 {
      offset = (vector(F64(column), F64(row)) + 0.5) * (width_at(zoom) / F64(tile_pixels))
      is_wet = nearest_land(Point { x: 0, y: 0 }.moved(area.north_west() + offset), 0) is none
      if is_wet { wet += 1 }
      if is_wet != looks_wet(bytes, column, row) { wrong += 1 }
    }
  }

  // Of 1,024 places, a few on the shore itself have bumps that are too small for this zoom.
  expect wrong < 40 and wrong < min(wet, 1024 - wet) / 4
}

test "the tiles for a screen cover it, from the middle outward" {
  // A tile is 8 radii wide, which is 240 pixels here.
  lens = Lens { camera: Camera { center: vector(1.0, 1.0), zoom: 2.0 }, size: vector(900.0, 900.0) }
  tiles = covering(lens, 2)
  expect tiles.size == 16 and tiles[0] == Tile { zoom: 2, x: 0, y: 0 }
  expect tiles.all(area => -2 <= area.x <= 1 and -2 <= area.y <= 1)
}
