// Draws the caddie's help: the fairway, a line to the flag, and a ring where this stroke might end.
import browser
import worker
import ./ball { Stage, radius_at }
import ./course { Course, putting_stage }
import ./fairway
import ./game
import ./geometry { Point }
import ./projection { Lens }
import ./shapes { Pen, disc, line, ring }
import ./timeline { Pose, ring_line, ring_radii, ring_swell }

const gold = "#ffd45e"

data Overlay { stage: Stage, north_west: Point, width: Int, picture: ImageBitmap }

var overlay: Overlay? = none

task mow_fairway {
  restart on game.lie, game.stage

  @overlay = none
  (lie, stage) = (game.lie else return, game.stage)
  stripes = await worker.run(() => fairway.mow(lie, stage)) else fairway.mow(lie, stage)
  picture = await shapes.picture_of(stripes.pixels, fairway.side)
  @overlay = Overlay { stage, north_west: stripes.north_west, width: stripes.width, picture }
}

pub fn draw(pen: Pen, lens: Lens, laid: Course, pose: Pose, time: F64) {
  draw_fairway(pen, lens, pose)
  way = laid.legs[pose.stage..].flat_map(leg => leg.corners)
  line(pen, way.reversed().map(corner => lens.to_screen(corner.vector())), gold, 3.5, dashes: [
    0.1, 10.0,
  ])
  if pose.stage >= putting_stage or game.is_scouting { return }

  mark = lens.to_screen(laid.legs[pose.stage].mark.vector())
  radius =
    F64(radius_at(pose.stage)) * lens.scale() * (ring_radii + ring_swell * (3.0 * time).sin())
  disc(pen, mark, radius, "rgb(255 212 94 / 0.16)")
  ring(pen, mark, radius, gold, ring_line)
}

// The stripes fade as the ball halves, and the next ones appear as the view closes in.
fn draw_fairway(pen: Pen, lens: Lens, pose: Pose) {
  mown = @overlay else return
  if mown.stage != pose.stage { return }
  (corner, width) = (lens.to_screen(mown.north_west.vector()), F64(mown.width) * lens.scale())
  pen.save()
  pen.global_alpha = max(1.0 - (lens.camera.zoom - F64(mown.stage)).abs() - pose.halving, 0.0)
  pen.draw_image(mown.picture, corner.x, corner.y, width, width)
  pen.restore()
}
