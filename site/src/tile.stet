// Paints the coast in square tiles, with a layer of them for each whole zoom.
import ./ball
import ./coast { Level, cell_size }
import ./geometry { Vector, vector }
import ./grid { Grid }
import ./projection { Lens }
import ./scenery { Color, Palette }
import ./shoreline
import ./survey { Block }

const tile_cells = 64
const pixels_per_cell = 5
pub const tile_pixels = tile_cells * pixels_per_cell

// A tile is surveyed this many cells past its edges, so that its blurs match its neighbors'.
const margin = 10
const surveyed_cells = tile_cells + 2 * margin

// Cells are this many levels finer than the ball's radius. Smaller bumps show as the ball shrinks.
const detail_levels = 3

const terraces = 10.0
const foam_pixels = 2.4
const foam_color = Color { red: 244.0, green: 255.0, blue: 250.0 }

pub const widest_zoom = -4
pub type Zoom = Int where widest_zoom <= it <= ball.strokes_per_hole
pub data Tile { zoom: Zoom, x: Int, y: Int }

fn level_of(zoom: Zoom) -> Level { ball.level_at(0) - detail_levels - zoom }
fn width_at(zoom: Zoom) -> F64 { F64(cell_size(level_of(zoom)) * tile_cells) }

pub fn Tile.north_west(self) -> Vector { vector(F64(@x), F64(@y)) * width_at(@zoom) }
pub fn Tile.south_east(self) -> Vector { @north_west() + width_at(@zoom) }

// The tiles of one layer that cover the screen, with those nearest to its middle first.
pub fn covering(lens: Lens, zoom: Zoom) -> List<Tile> {
  first = tile_at(lens.to_world(vector(0.0, 0.0)), zoom)
  last = tile_at(lens.to_world(lens.size), zoom)
  var tiles = List<Tile>()
  for y in first.y..=last.y {
    for x in first.x..=last.x { tiles.push(Tile { zoom, x, y }) }
  }

  middle = tile_at(lens.camera.center, zoom)
  tiles.sorted_by(other => (other.x - middle.x).abs() + (other.y - middle.y).abs())
}

fn tile_at(place: Vector, zoom: Zoom) -> Tile {
  scaled = place / width_at(zoom)
  Tile { zoom, x: scaled.x.floor().to_int_clamped(), y: scaled.y.floor().to_int_clamped() }
}

// Gives each pixel's red, green, blue and opacity, a row at a time.
export fn paint(area: Tile) -> List<u8> {
  claim never uses survey.survey except [shoreline.shown]

  (relief, palette) = (Relief.of(area), Palette.at_zoom(area.zoom))
  var bytes = List.filled(tile_pixels * tile_pixels * 4, u8(255))
  for row in 0..tile_pixels {
    for column in 0..tile_pixels {
      color = relief.color_at(in_cells(column), in_cells(row), palette)
      at = (row * tile_pixels + column) * 4
      bytes[at] = to_byte(color.red)
      bytes[at + 1] = to_byte(color.green)
      bytes[at + 2] = to_byte(color.blue)
    }
  }

  bytes
}

// A cell's height belongs to its center.
fn in_cells(pixel: Int) -> F64 {
  (F64(pixel) + 0.5) / F64(pixels_per_cell) - 0.5 + F64(margin)
}

fn to_byte(channel: F64) -> u8 { u8(channel.to_int_clamped(0, 255)) }

// Heights are in the level's tallest bumps, so that every zoom has about the same range of them.
// `surf` is the share of land close by.
data Relief { heights: Grid, tones: Grid, slopes: Grid, surf: Grid }

fn Relief.of(area: Tile) -> Relief {
  heights = surveyed_heights(area)
  land = Grid.filled_by(surveyed_cells, cell => if heights.values[cell] > 0.0 { 1.0 } else { 0.0 })
  (surf, hills) = (land.blurred(1), heights.blurred(1).blurred(1))
  inland = surf.blurred(3).blurred(3)
  tones = Grid.filled_by(surveyed_cells, cell => tone(hills.values[cell], inland.values[cell]))
  slopes = Grid.filled_by(surveyed_cells, cell => facing_sun(hills, cell))
  Relief { heights, tones, slopes, surf }
}

fn surveyed_heights(area: Tile) -> Grid {
  level = level_of(area.zoom)
  (left, top) = (area.x * tile_cells - margin, area.y * tile_cells - margin)
  rows = shoreline.shown(Block { level, left, top, side: surveyed_cells })
  unit = F64(coast.tallest_bump(level))
  Grid { side: surveyed_cells, values: rows.flat_map(row => row.map(height => F64(height) / unit)) }
}

// It grows both with height or depth, and with distance from the shore.
fn tone(height: F64, share_of_land: F64) -> F64 {
  offshore = (2.0 * share_of_land - 1.0).abs()
  0.8 * height.abs() / (height.abs() + 5.0) + 0.3 * offshore * offshore
}

// The sun is in the north-west.
fn facing_sun(ground: Grid, cell: Int) -> F64 {
  (ground.diagonal_from(cell, 1) - ground.diagonal_from(cell, -1)).clamp(-1.6, 1.6) / 2.0
}

fn Relief.color_at(self, x: F64, y: F64, palette: Palette) -> Color {
  // Land and sea bed are cut into terraces, and each shades the one below it, like stacked paper.
  here = terrace(@tones.sample(x, y))
  ledge = (terrace(@tones.sample(x - 0.45, y - 0.45)) - here).clamp(-1.0, 1.0)
  land = palette.land_color(here / terraces) * (1.0 - 0.1 * ledge + 0.05 * @slopes.sample(x, y))
  surf = @surf.sample(x, y)
  if surf >= 1.0 { return land }

  shadow = (@pixels_inland(x - 1.0, y - 1.0) / 2.0 + 0.5).clamp(0.0, 1.0)
  water = palette.water_color(here / terraces) * (1.0 + 0.035 * ledge - 0.28 * shadow)
  if surf <= 0.0 { return water }

  inland = @pixels_inland(x, y)
  foam = (inland + foam_pixels).clamp(0.0, 1.0) * (0.75 - 0.5 * shadow)
  water.mix(foam_color, foam).mix(land, (inland + 0.5).clamp(0.0, 1.0))
}

// About how far a place is from the shore, which gives the shore a smooth edge. Water is negative.
fn Relief.pixels_inland(self, x: F64, y: F64) -> F64 {
  if @surf.sample(x, y) <= 0.0 { return -F64(pixels_per_cell) }
  east = @heights.sample(x + 0.5, y) - @heights.sample(x - 0.5, y)
  south = @heights.sample(x, y + 0.5) - @heights.sample(x, y - 0.5)
  @heights.sample(x, y) / max(vector(east, south).length(), 1e-6) * F64(pixels_per_cell)
}

// A terrace's number, with a short ramp up to the next so that its edge isn't jagged.
fn terrace(shade: F64) -> F64 {
  steps = shade * terraces
  steps.floor() + max((steps - steps.floor()) * 10.0 - 9.0, 0.0)
}
