import test_tabs { BrowserTab, wait }
import ./fairway { is_mown }
import ./geometry { Vector, vector }
import ./player { color_at, open_game, screen }
import ./round { Round, winning_round }
import ./sounding { nearest_land }
import ./tile { lightness, painted_lightness }
import ./unfinished { leave_round }

with test_tabs

fn show(tab: BrowserTab, played: Round) {
  leave_round(tab, played)
  tab.visit("/?hole={played.course.hole}")
  wait(7s)
}

fn resting_lens(played: Round) -> Lens {
  resting = journey.pose_at(played, F64(played.stage()))
  Lens { camera: journey.framing(played, resting, screen), size: screen }
}

// How much lighter the page shows each place than the coast was painted there.
fn tints(tab: BrowserTab, played: Round, places: [Point]) -> List<Int> {
  (lens, painted) =
    (resting_lens(played), painted_lightness(places.map(Point.vector), played.stage()))
  List.filled_by(places.size, i => {
    color = color_at(tab, lens.to_screen(places[i].vector()))
    lightness(color.r, color.g, color.b) - painted[i]
  })
}

// The places round the ball, on a grid whose lines are `step` radii apart.
fn places_round(played: Round, steps: Int, step: F64) -> List<Point> {
  side = 2 * steps + 1
  List.filled_by(side * side, i => {
    offset = vector(F64(i % side - steps), F64(i / side - steps)) * step
    played.position.moved(offset * F64(played.radius))
  })
}

fn is_offshore(played: Round, place: Point) -> Bool {
  nearest_land(place, played.radius / 2) is none
}

// The usual difference in lightness from one stripe to the next, which is a radius and a half east.
// It's a median, since the ball, the dots and the fish are drawn over some places.
fn stripe_contrast(tab: BrowserTab, played: Round) -> Int {
  stripes = fairway.mow(played.position, played.stage())
  pairs = places_round(played, 4, 1.1)
    .map(place => [place, place.moved(vector(1.5 * F64(played.radius), 0.0))].list())
    .filter(pair => pair.all(place => is_mown(stripes, place) and is_offshore(played, place)))
  found = tints(tab, played, pairs.flat_map(pair => pair))
  expect pairs.size >= 8
  List.filled_by(pairs.size, i => (found[2 * i] - found[2 * i + 1]).abs()).sorted()[pairs.size / 2]
}

// The sea bed's terraces are about half of this apart, and in shallow water they're everywhere.
const plain_step = 24

test "the stripes are plain in the shallows before the third stroke" {
  set_time_limit(120s)
  (tab, played) = (open_game(), winning_round(strokes: 2))
  show(tab, played)
  expect stripe_contrast(tab, played) >= plain_step
}
