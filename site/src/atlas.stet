// Keeps the tiles that have been painted, has workers paint the missing ones, and draws them.
import browser
import worker
import ./ball { strokes_per_hole }
import ./projection { Lens }
import ./shapes
import ./tile { Tile, Zoom, covering, tile_pixels, widest_zoom }

const max_painters = 3
const max_tiles = 280

// The next layer takes over between these parts of a step of zoom.
const fade_start = 0.4
const fade_end = 0.9

// In the order that they were painted.
var painted = Map<Tile, ImageBitmap>()
var in_progress = Set<Tile>()

// `ahead` is where the camera is going. `density` is the canvas's pixels to one of the page's.
pub fn draw(pen: CanvasRenderingContext2D, lens: Lens, ahead: Lens, density: F64) {
  (now, soon) = (Layers.seen_by(lens), Layers.seen_by(ahead))
  order(now.coarser + now.current + now.finer + soon.current + soon.finer)

  if not now.current.all(area => @painted.has(area)) { draw_tiles(pen, lens, now.coarser, density) }
  draw_tiles(pen, lens, now.current, density)
  pen.global_alpha = now.fade
  draw_tiles(pen, lens, now.finer, density)
  pen.global_alpha = 1
}

// Coarser tiles stand in for any that aren't painted yet. The finer ones fade in as the view
// closes, which is when smooth banks sprout their bumps.
data Layers { coarser: List<Tile>, current: List<Tile>, finer: List<Tile>, fade: F64 }

fn Layers.seen_by(lens: Lens) -> Layers {
  zoom = layer_for(lens.camera.zoom)
  fade = ((lens.camera.zoom - F64(zoom) - fade_start) / (fade_end - fade_start)).clamp(0.0, 1.0)
  Layers {
    coarser: [3, 1].flat_map(steps => covering(lens, layer_for(F64(zoom - steps)))),
    current: covering(lens, zoom),
    finer: if fade > 0.0 { covering(lens, layer_for(F64(zoom + 1))) } else { [] },
    fade,
  }
}

fn layer_for(zoom: F64) -> Zoom {
  (zoom + 1.0 - fade_end).floor().to_int_clamped(widest_zoom, strokes_per_hole)
}

fn draw_tiles(pen: CanvasRenderingContext2D, lens: Lens, areas: [Tile], density: F64) {
  for area in areas {
    picture = @painted.get(area) else continue

    // Edges that fell between pixels would show as seams.
    from = (lens.to_screen(area.north_west()) * density).map(F64.round) / density
    to = (lens.to_screen(area.south_east()) * density).map(F64.round) / density
    pen.draw_image(picture, from.x, from.y, to.x - from.x, to.y - from.y)
  }
}

fn order(wanted: [Tile]) {
  for area in wanted {
    if @in_progress.size == max_painters { break }
    if not @painted.has(area) and not @in_progress.has(area) { paint(area) }
  }

  if @painted.size > max_tiles {
    oldest = @painted.keys()[..max_tiles / 4].list()
    @painted.retain((area, _) => wanted.has(area) or not oldest.has(area))
  }
}

action paint(area: Tile) {
  overlap if running

  @in_progress.add(area)
  bytes = await worker.run(() => tile.paint(area)) else tile.paint(area)
  picture = await shapes.picture_of(bytes, tile_pixels)
  @painted[area] = picture
  @in_progress.swap_remove(area)
}
