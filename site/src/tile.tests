import test_tabs { TestColor }
import ./geometry { Point }
import ./projection { Camera, Lens }
import ./sounding { nearest_land }

// Every tone of water has much more blue than red, foam has a little more, and land has less.
fn blueness(bytes: [u8], column: Int, row: Int) -> Int {
  at = (row * tile_pixels + column) * 4
  Int(bytes[at + 2]) - bytes[at]
}

// The blueness of each pixel within two cells, which is a quarter of the ball's radius.
fn blueness_around(bytes: [u8], column: Int, row: Int) -> List<Int> {
  List.filled_by(21 * 21, i => blueness(bytes, column - 10 + i % 21, row - 10 + i / 21))
}

test "the painted coast is the one that the ball meets, at every zoom" {
  zoom: Zoom = each(0..=8)
  shore = nearest_land(Point { x: 0, y: 9_000_000 }, 90_000_000) else panic("there's a coast")
  area = tile_at(shore.vector(), zoom)
  bytes = paint(area)
  var wet = 0, dry = 0
  for row in 10..tile_pixels - 10 by 7 {
    for column in 10..tile_pixels - 10 by 7 {
      offset = (vector(F64(column), F64(row)) + 0.5) * (width_at(zoom) / F64(tile_pixels))
      if nearest_land(Point { x: 0, y: 0 }.moved(area.north_west() + offset), 0) is none {
        wet += 1
        expect blueness_around(bytes, column, row).any(blue => blue > 0)
      } else {
        dry += 1
        expect blueness_around(bytes, column, row).any(blue => blue < 40)
      }
    }
  }

  expect wet > 0 and dry > 0
}

test "no rock is painted in water that the ball rolls straight over" {
  // This is off the second leg of hole 85.
  place = Point { x: 1_555_292_160, y: 17_539_072 }
  expect nearest_land(place, ball.radius_at(1) * 7 / 8) is none
  area = tile_at(place.vector(), 1)
  pixel = (place.vector() - area.north_west()) * (F64(tile_pixels) / width_at(1))
  expect blueness(paint(area), pixel.x.to_int_clamped(), pixel.y.to_int_clamped()) > 40
}

test "the tiles for a screen cover it, from the middle outward" {
  // A tile is 8 radii wide, which is 240 pixels here.
  lens = Lens { camera: Camera { center: vector(1.0, 1.0), zoom: 2.0 }, size: vector(900.0, 900.0) }
  tiles = covering(lens, 2)
  expect tiles.size == 16 and tiles[0] == Tile { zoom: 2, x: 0, y: 0 }
  expect tiles.all(area => -2 <= area.x <= 1 and -2 <= area.y <= 1)
}

// The color that the tiles have at each of these places, before anything is drawn over them.
pub fn painted_colors(places: [Vector], zoom: Zoom) -> List<TestColor> {
  var painted = Map<Tile, List<u8>>()
  places.map(place => {
    area = tile_at(place, zoom)
    if not painted.has(area) { painted[area] = paint(area) }
    pixel = (place - area.north_west()) * (F64(tile_pixels) / width_at(zoom))
    at = (pixel.y.to_int_clamped() * tile_pixels + pixel.x.to_int_clamped()) * 4
    bytes = painted[area]
    TestColor { r: bytes[at], g: bytes[at + 1], b: bytes[at + 2], a: bytes[at + 3] }
  })
}
