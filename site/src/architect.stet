// Lays out a hole. It looks for a chain of coves, each inside the last, where every stroke leads
// into water that was closed to the ball before.
import ./ball { Stage, radius_at, strokes_per_hole }
import ./chart { Chart, unreached }
import ./coast { cell_size, top_level }
import ./course { Course, Hole, Leg }
import ./geometry { Point, distance, units_per_meter }
import ./track { Track }

const hole_spacing = 2048 * units_per_meter
const first_hole_x = 8 * hole_spacing
const open_ocean = 5 * cell_size(top_level)

// How many layouts are kept after each leg, and how many ways each of them is continued.
const drafts_kept = 8
const marks_tried = 6

// These lengths are in radii of the ball that plays the leg.
const tee_clearance = 3
const leg_clearance = 1.4
const mark_clearance = 2.2
const shortest_leg = 4.5
const longest_leg = 9.5
const marks_apart = 2.5
const cove_size = 5.0

// A leg may be this many times as long as a straight line between its ends.
const max_winding = 1.3

// A mark earns up to 1 for being deep in new water, and up to this for having land all round it.
const shelter_weight = 2.0

// A chart has four cells to a radius, and reaches a little past the longest leg.
const chart_cells = 50

// `waters` is what was found while planning the latest leg.
data Draft { tee: Point, legs: List<Leg> = [], merit: F64 = 0.0, waters: Frozen<Waters>? = none }
data Mark { at: Point, merit: F64 }
data Waters { map: Chart, depths: List<F64> }

fn Draft.end(self) -> Point { @legs.last()?.mark else @tee }

// Each hole has its own stretch of the coast, to the east of the one before.
pub fn west_end(hole: Hole) -> Int { first_hole_x + (hole - 1) * hole_spacing }

// The stretches are 2,048 m wide, and the first starts eight of them east of 0.
spec fn is_in_stretch(tee: Point, hole: Hole) -> Bool {
  tee.x.floor_div(2048 * units_per_meter) == hole + 7
}

pub proof fn no_two_holes_are_the_same(earlier: Hole, later: Hole) {
  require earlier < later
  claim if lay_out(earlier) returns some(west) and lay_out(later) returns some(east) {
    west.tee().x < east.tee().x
  }
}

// The same number always gives the same hole.
pub fn lay_out(hole: Hole) -> Course? {
  claim if result is some(laid) { laid.hole == hole and is_in_stretch(laid.tee(), hole) }

  (tee, legs) = try propose(hole)
  Course.checked(hole, tee, legs)
}

export fn propose(hole: Hole) -> (Point, List<Leg>)? {
  claim if result is some((tee, _)) { is_in_stretch(tee, hole) }

  var drafts = List.filled_by(drafts_kept, i => {
    Draft { tee: find_tee(west_end(hole) + i * hole_spacing / (drafts_kept + 2)) }
  })

  for stage in 0..strokes_per_hole {
    invariant every draft in drafts { is_in_stretch(draft.tee, hole) }

    drafts = shortlist(drafts.flat_map(draft => continuations(draft, stage)), stage)
  }

  best = try drafts.first()
  (best.tee, best.legs)
}

// Keeps the best drafts whose new leg the real ball fits along, and no two that end in one place.
fn shortlist(drafts: [Draft], stage: Stage) -> List<Draft> {
  claim every chosen in result { drafts.any(draft => draft.tee == chosen.tee) }

  apart = marks_apart * F64(radius_at(stage))
  var kept = List<Draft>()
  for draft in drafts.sorted_by(other => -other.merit) {
    if kept.size == drafts_kept { break }
    if kept.any(other => distance(other.end(), draft.end()) <= apart) { continue }
    if fits_along(draft.legs[stage].corners, radius_at(stage)) { kept.push(draft) }
  }

  kept
}

// Sails north from the open ocean until land is near.
fn find_tee(x: Int) -> Point {
  claim result.x == x

  start = Point { x, y: open_ocean }
  var way = Track.launch(start, tee_clearance * radius_at(0), open_ocean)
    else panic("there's no land this far south")
  _ = way.follow([Point { x, y: -open_ocean }])
  Point { x, y: way.end().y }
}

fn continuations(draft: Draft, stage: Stage) -> List<Draft> {
  claim every longer in result { longer.tee == draft.tee }

  from = draft.end()
  radius = F64(radius_at(stage))
  map = Chart(from, ball.level_at(stage) - 2, chart_cells)
  lengths = map.spread(cell => cell == map.middle(), leg_clearance * radius, longest_leg * radius)
  depths = depths_in_new_water(map, draft.waters, radius)
  waters = Frozen.of(Waters { map, depths })

  // The rock pool at the end matters most.
  weight = if stage == course.putting_stage { 5.0 } else { 1.0 }
  best_apart(possible_marks(waters.value, lengths, radius), radius).map(mark => {
    corners = [from] + map.way_to(map.cell_at(mark.at), lengths, leg_clearance * radius)
    legs = draft.legs + [Leg { corners, mark: mark.at }]
    Draft { tee: draft.tee, legs, merit: draft.merit + weight * mark.merit, waters }
  })
}

// How far each cell is beyond the water that was already open to the ball before this one.
fn depths_in_new_water(map: Chart, earlier: Frozen<Waters>?, radius: F64) -> List<F64> {
  clearance = leg_clearance * radius
  map.spread(
    cell => map.clearances[cell] >= 2.0 * clearance and not was_shut_off(map.point(cell), earlier),
    clearance,
    unreached,
  )
}

// A lagoon may be wide enough for the ball before, which still had no way in.
fn was_shut_off(point: Point, earlier: Frozen<Waters>?) -> Bool {
  known = earlier else return false
  known.map.covers(point) and known.depths[known.map.cell_at(point)] == unreached
}

fn possible_marks(waters: Waters, lengths: [F64], radius: F64) -> List<Mark> {
  map = waters.map
  var marks = List<Mark>()
  for cell, length in lengths {
    if length < shortest_leg * radius or length == unreached { continue }
    if map.clearances[cell] > mark_clearance * radius { continue }
    at = map.point(cell)
    if length > max_winding * distance(map.point(map.middle()), at) { continue }

    // The root prefers eight fair inlets to a few deep ones and some dull legs.
    depth = min(waters.depths[cell] / (cove_size * radius), 1.0).sqrt()
    shelter = map.shelter(at, cove_size * radius)
    marks.push(Mark { at, merit: depth + shelter_weight * shelter * shelter })
  }

  marks
}

fn best_apart(take choices: List<Mark>, radius: F64) -> List<Mark> {
  var marks = List<Mark>()
  for _ in 0..marks_tried {
    best = choices.max_by(mark => mark.merit) else break
    choices.retain(mark => distance(mark.at, best.at) > marks_apart * radius)
    marks.push(best)
  }

  marks
}

fn fits_along(corners: [Point], radius: Size) -> Bool {
  var way = Track.launch(corners[0], radius, radius / 2) else return false
  way.follow(corners)
}
