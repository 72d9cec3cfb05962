// Keeps the tiles that have been painted, has workers paint the missing ones, and draws them.
import browser
import worker
import ./ball { strokes_per_hole }
import ./camera { Lens }
import ./shapes
import ./tile { Tile, Zoom, covering, tile_pixels, widest_zoom }

const max_painters = 3
const max_tiles = 220

// In the order that they were painted.
var painted = Map<Tile, OffscreenCanvas>()
var in_progress = Set<Tile>()

// `ahead` is where the camera is going. `density` is the canvas's pixels to one of the page's.
pub fn draw(pen: CanvasRenderingContext2D, lens: Lens, ahead: Lens, density: F64) {
  zoom = layer_for(lens.camera.zoom)
  current = covering(lens, zoom)

  // The next layer fades in as the view closes, and smooth banks sprout their bumps.
  fade = ((lens.camera.zoom - F64(zoom) - 0.3) / 0.6).clamp(0.0, 1.0)
  finer = if fade > 0.0 { covering(lens, layer_for(F64(zoom + 1))) } else { [] }
  coarser = [3, 1].flat_map(steps => covering(lens, layer_for(F64(zoom - steps))))
  order(coarser + current + finer + covering(ahead, layer_for(ahead.camera.zoom)))

  if not current.all(area => @painted.has(area)) { draw_tiles(pen, lens, coarser, density) }
  draw_tiles(pen, lens, current, density)
  pen.global_alpha = fade
  draw_tiles(pen, lens, finer, density)
  pen.global_alpha = 1
}

fn layer_for(zoom: F64) -> Zoom {
  (zoom + 0.1).floor().to_int_clamped(widest_zoom, strokes_per_hole)
}

fn draw_tiles(pen: CanvasRenderingContext2D, lens: Lens, areas: [Tile], density: F64) {
  for area in areas {
    picture = @painted.get(area) else continue

    // Edges that fell between pixels would show as seams.
    from = (lens.to_screen(area.north_west()) * density).map(F64.round) / density
    to = (lens.to_screen(area.south_east()) * density).map(F64.round) / density
    pen.draw_image(picture, from.x, from.y, to.x - from.x, to.y - from.y)
  }
}

fn order(wanted: [Tile]) {
  for area in wanted {
    if @in_progress.size == max_painters { break }
    if not @painted.has(area) and not @in_progress.has(area) { paint(area) }
  }

  if @painted.size > max_tiles {
    oldest = @painted.keys()[..max_tiles / 4].list()
    @painted.retain((area, _) => wanted.has(area) or not oldest.has(area))
  }
}

action paint(area: Tile) {
  overlap if running

  @in_progress.add(area)
  bytes = await worker.run(() => tile.paint(area)) else tile.paint(area)
  @painted[area] = shapes.picture_of(bytes, tile_pixels)
  @in_progress.swap_remove(area)
}
