import test_tabs { BrowserTab, TestColor, wait }
import ./ball { Shot }
import ./chart { Chart, unreached }
import ./fairway { is_mown }
import ./geometry { Vector, vector }
import ./player { color_at, is_on, open_game, resting_lens, resume_round, screen }
import ./round { Round, round_on, winning_round }
import ./sounding { nearest_land }
import ./tile { painted_colors }

with test_tabs

// The camera swoops in to the ball, and then the coast and the stripes are painted.
fn wait_for_stripes() { wait(7s) }

fn lightness(color: TestColor) -> Int { (30 * color.r + 59 * color.g + 11 * color.b) / 100 }

// How much lighter the page shows each place than the coast was painted there.
fn tints(tab: BrowserTab, played: Round, places: [Point]) -> List<Int> {
  (lens, painted) = (resting_lens(played), painted_colors(places.map(Point.vector), played.stage()))
  List.filled_by(places.size, i => {
    color = color_at(tab, lens.to_screen(places[i].vector()))
    lightness(color) - lightness(painted[i])
  })
}

// The places round the ball, on a grid whose lines are `step` radii apart.
fn places_round(played: Round, steps: Int, step: F64) -> List<Point> {
  side = 2 * steps + 1
  List.filled_by(side * side, i => {
    offset = vector(F64(i % side - steps), F64(i / side - steps)) * step
    played.position.moved(offset * F64(played.radius))
  })
}

fn is_offshore(played: Round, place: Point) -> Bool {
  nearest_land(place, played.radius / 2) is none
}

// The usual difference in lightness from one stripe to the next, which is a radius and a half east.
// It's a median, since the ball, the dots and the fish are drawn over some places.
fn stripe_contrast(tab: BrowserTab, played: Round) -> Int {
  stripes = fairway.mow(played.position, played.stage())
  pairs = places_round(played, 4, 1.1)
    .map(place => [place, place.moved(vector(1.5 * F64(played.radius), 0.0))].list())
    .filter(pair => pair.all(place => is_mown(stripes, place) and is_offshore(played, place)))
  found = tints(tab, played, pairs.flat_map(pair => pair))
  expect pairs.size >= 8
  List.filled_by(pairs.size, i => (found[2 * i] - found[2 * i + 1]).abs()).sorted()[pairs.size / 2]
}

// The sea bed's terraces are about half of this apart, and in shallow water they're everywhere.
const plain_step = 24

test "the stripes are plain in the shallows before the third stroke" {
  set_time_limit(120s)
  (tab, played) = (open_game(), winning_round(strokes: 2))
  resume_round(tab, played)
  wait_for_stripes()
  expect stripe_contrast(tab, played) >= plain_step
}

// Each list crosses the last half radius of the stripes, where they end in water between two
// shores.
fn ends_at_gaps(played: Round) -> List<List<Point>> {
  stripes = fairway.mow(played.position, played.stage())

  // They also end where the ball's reach does, and that's water which it fits into.
  (map, radius) =
    (Chart.as_shown(played.position, ball.level_at(played.stage()) - 3, 160), F64(played.radius))
  ways = map.spread(at => at == map.middle(), 1.0625 * radius, unreached)
  swept = map.spread(at => ways[at] < unreached, 1.0, radius)
  var ends = List<List<Point>>()
  for place in places_round(played, 40, 0.25) {
    if not is_mown(stripes, place) { continue }
    if not is_on(screen, resting_lens(played).to_screen(place.vector()), 20.0) { continue }
    for way in [vector(1.0, 0.0), vector(0.0, 1.0), vector(-1.0, 0.0), vector(0.0, -1.0)] {
      step = way * F64(played.radius) / 8.0
      beyond = place.moved(step * 2.0)
      if is_mown(stripes, beyond) or swept[map.cell_at(beyond)] < radius { continue }
      if is_offshore(played, place) and is_offshore(played, beyond) {
        ends.push(List.filled_by(5, i => place.moved(step * F64(i - 3))))
      }
    }
  }

  ends
}

// A round whose next stroke is played from the caddie's way, or near it.
fn toward_the_marks(hole: course.Hole, strokes: Int) -> Round {
  var played = round_on(hole)
  for leg in played.course.legs[..strokes].list() {
    to_mark = played.position.toward(leg.mark)
    power = (100.0 * to_mark.length() / ball.reach_of(played.radius)).to_int_clamped(1, 100)
    _ = played.play(Shot { bearing: ball.bearing_of(to_mark).round().floor_mod(360.0), power })
  }

  played
}

test "at every stroke the stripes are plain, and so is each place where they end at a gap" {
  set_time_limit(720s)
  (tab, hole) = (open_game(), each(1, 40))
  var gaps = 0
  for strokes in 0..8 {
    played = if hole == 1 {
      winning_round(strokes: strokes)
    } else {
      toward_the_marks(hole, strokes)
    }

    resume_round(tab, played)
    wait_for_stripes()
    expect stripe_contrast(tab, played) >= plain_step
    ends = ends_at_gaps(played)
    for across in tints(tab, played, ends.flat_map(end => end)).chunks(5) {
      expect across.any(tint => tint.abs() >= plain_step)
    }

    gaps += ends.size
  }

  expect gaps >= 10
}
