// Lays out a hole. It looks for a chain of coves, each inside the last, where every stroke leads
// into water that was closed to the ball before.
import ./ball { Stage, radius_at, strokes_per_hole }
import ./chart { Chart, unreached }
import ./coast { cell_size, top_level }
import ./course { Course, Hole, Leg }
import ./geometry { Point, distance, units_per_meter }
import ./track { Track }

const hole_spacing = 2048 * units_per_meter
const open_ocean = 5 * cell_size(top_level)

// How many layouts are kept after each leg, and how many ways each of them is continued.
const drafts_kept = 8
const marks_tried = 4

// These lengths are in radii of the ball that plays the leg.
const tee_clearance = 3
const leg_clearance = 1.4
const mark_clearance = 2.2
const shortest_leg = 4.5
const longest_leg = 9.5
const marks_apart = 2.5

// A leg may be this many times as long as a straight line between its ends.
const max_winding = 1.3

// A chart has four cells to a radius, and reaches a little past the longest leg.
const chart_cells = 44

data Draft { tee: Point, legs: List<Leg> = [], merit: F64 = 0.0 }

fn Draft.end(self) -> Point { @legs.last()?.mark else @tee }

// The same number always gives the same hole.
pub fn lay_out(hole: Hole) -> Course? {
  (tee, legs) = try propose(hole)
  Course.checked(hole, tee, legs)
}

export fn propose(hole: Hole) -> (Point, List<Leg>)? {
  var drafts = List.filled_by(drafts_kept, i => {
    Draft { tee: find_tee(hole * hole_spacing + i * hole_spacing / (drafts_kept + 2)) }
  })

  for stage in 0..strokes_per_hole {
    drafts = shortlist(drafts.flat_map(draft => continuations(draft, stage)), stage)
  }

  best = try drafts.first()
  (best.tee, best.legs)
}

// Keeps the best drafts whose new leg the real ball fits along, and no two that end in one place.
fn shortlist(drafts: [Draft], stage: Stage) -> List<Draft> {
  apart = marks_apart * F64(radius_at(stage))
  var kept = List<Draft>()
  for draft in drafts.sorted_by(other => -other.merit) {
    if kept.size == drafts_kept { break }
    if kept.any(other => distance(other.end(), draft.end()) <= apart) { continue }
    if fits_along(draft.legs[stage].corners, radius_at(stage)) { kept.push(draft) }
  }

  kept
}

// Sails north from the open ocean until land is near.
fn find_tee(x: Int) -> Point {
  start = Point { x, y: open_ocean }
  var way = Track.launch(start, tee_clearance * radius_at(0), open_ocean)
    else panic("there's no land this far south")
  _ = way.follow([Point { x, y: -open_ocean }])
  way.end()
}

fn continuations(draft: Draft, stage: Stage) -> List<Draft> {
  from = draft.end()
  radius = F64(radius_at(stage))
  map = Chart(from, ball.level_at(stage) - 2, chart_cells)
  lengths = map.spread(cell => cell == map.middle(), leg_clearance * radius, longest_leg * radius)
  depths = depths_in_new_water(map, radius)
  var found = List<Draft>()
  for cell in deepest_marks(map, lengths, depths, radius) {
    corners = [from] + map.way_to(cell, lengths, leg_clearance * radius)

    // The root prefers eight fair inlets to a few deep ones and some dull legs. The rock pool
    // at the end counts double.
    weight = if stage == course.putting_stage { 2.0 } else { 1.0 }
    merit = draft.merit + weight * (depths[cell] / radius).sqrt()
    found.push(Draft {
      ..draft,
      legs: draft.legs + [Leg { corners, mark: map.point(cell) }],
      merit,
    })
  }

  found
}

// How far each cell is beyond anywhere that a ball of twice this radius could easily have reached.
fn depths_in_new_water(map: Chart, radius: F64) -> List<F64> {
  earlier = map.spread(cell => cell == map.middle(), 1.8 * leg_clearance * radius, unreached)
  map.spread(cell => earlier[cell] < unreached, leg_clearance * radius, unreached)
}

fn deepest_marks(map: Chart, lengths: [F64], depths: [F64], radius: F64) -> List<Int> {
  from = map.point(map.middle())
  var choices = List<Int>(), marks = List<Int>()
  for cell, length in lengths {
    if length < shortest_leg * radius or length == unreached { continue }
    if map.clearances[cell] > mark_clearance * radius { continue }
    if length <= max_winding * distance(from, map.point(cell)) { choices.push(cell) }
  }

  for _ in 0..marks_tried {
    mark = choices.max_by(cell => depths[cell]) else break
    marks.push(mark)
    choices.retain(cell => distance(map.point(cell), map.point(mark)) > marks_apart * radius)
  }

  marks
}

fn fits_along(corners: [Point], radius: Size) -> Bool {
  var way = Track.launch(corners[0], radius, radius / 2) else return false
  way.follow(corners)
}
