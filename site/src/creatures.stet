// Keeps the open hole's wildlife, and draws it. Each outline faces east, and is about two units
// long.
import browser
import math { pi }
import ./course { Course }
import ./geometry { Vector, direction }
import ./projection { Lens }
import ./shapes { Pen }
import ./wildlife { Creature }

const whale = "M1 0C1 .3 .6 .3 .4 .29L.05 .62 .16 .27Q-.3 .2-.7 .05L-1 .34-.9 0-1-.34-.7-.05"
  + "Q-.3-.2 .16-.27L.05-.62 .4-.29C.6-.3 1-.3 1 0Z"

const fish = "M1 0Q.4 .5-.6 .06L-1 .34-.86 0-1-.34-.6-.06Q.4-.5 1 0Z"

const turtle = "M1 0Q1 .2 .6 .16L.5 .3Q.55 .8-.05 1L.2 .48Q-.1 .56-.4 .4L-.8 .56-.6 .22-.82 0"
  + "L-.6-.22-.8-.56-.4-.4Q-.1-.56 .2-.48L-.05-1Q.55-.8 .5-.3L.6-.16Q1-.2 1 0Z"

const starfish =
  "M.3-.22Q1.7 0 .3 .22Q.53 1.62-.11 .35Q-1.38 1-.37 0Q-1.38-1-.11-.35Q.53-1.62 .3-.22Z"

const silhouette = "rgb(5 35 62 / 0.5)"
const shoal_size = 7

// A creature can be seen for this many steps of zoom on either side of its own.
const visible_zooms = 1.9

var residents: List<Creature> = []

pub fn settle_on(laid: Course) { @residents = wildlife.populate(laid) }

pub fn draw(pen: Pen, lens: Lens, time: F64) {
  for creature in @residents {
    nearness = visible_zooms - (lens.camera.zoom - F64(creature.stage)).abs()
    if nearness <= 0.0 { continue }
    pen.global_alpha = min(nearness, 1.0)
    draw_one(
      pen,
      creature,
      lens.to_screen(creature.home.vector()),
      creature.range * lens.scale(),
      time,
    )
  }

  pen.global_alpha = 1
}

fn draw_one(pen: Pen, creature: Creature, home: Vector, range: F64, time: F64) {
  angle = creature.phase + 0.12 * time
  pen.fill_style = silhouette
  match creature.species {
    :whale => swim(pen, whale, home, 0.65 * range, angle, 0.4 * range)
    :turtle => swim(pen, turtle, home, 0.65 * range, angle, 0.32 * range)
    :shoal => for i in 0..shoal_size {
      lane = 0.5 + 0.17 * F64(i % 3)
      swim(pen, fish, home, lane * range, 3.0 * angle - 0.19 * F64(i), 0.12 * range)
    }
    :starfish => {
      pen.fill_style = if creature.phase < pi {
        "rgb(250 140 90 / 0.8)"
      } else {
        "rgb(226 120 160 / 0.8)"
      }

      swim(pen, starfish, home, 0.0, creature.phase, range)
    }
  }
}

// Fills an outline on a circle round `home`, facing along it.
fn swim(pen: Pen, outline: Str, home: Vector, orbit: F64, angle: F64, size: F64) {
  at = home + direction(angle) * orbit
  pen.save()
  pen.translate(at.x, at.y)
  pen.rotate(angle + pi / 2.0)
  pen.scale(size, size)
  pen.fill(Path2D(outline))
  pen.restore()
}
