// Lays out every hole, and searches for eight strokes that hole it. It takes 10 to 25 minutes:
//   stet build slow/every_hole.stet && tmp/every_hole
import parallel
import /site/src/architect
import /site/src/ball { Shot, bearing_of }
import /site/src/course { Hole, Leg, last_hole }
import /site/src/geometry { distance }
import /site/src/round { Round }

// Most holes give in to a narrow search, so a wide one is kept for the rest.
const search_widths = [1, 4, 16, 64]

fn main() -> u8 {
  holes: List<Hole> = List.filled_by(last_hole, i => i + 1)
  problems = parallel.map(holes, hole => problem_with(hole)).filter_map(problem => problem)
  for problem in problems { Console.print(problem) }

  Console.print("{last_hole - problems.size} of {last_hole} holes were holed.")
  if problems.is_empty() { 0 } else { 1 }
}

fn problem_with(hole: Hole) -> Text? {
  laid = architect.lay_out(hole) else return "Hole {hole} has no layout."
  start = Round(laid)
  if search_widths.any(width => can_hole(start, width)) { return none }
  "No winning line was found for hole {hole}."
}

fn can_hole(start: Round, width: Int) -> Bool {
  var kept: List<Round> = [start]
  for leg in start.course.legs {
    kept = nearest_apart(kept.flat_map(played => next_strokes(played, leg)), leg, width)
  }

  kept.any(played => played.is_holed())
}

fn next_strokes(played: Round, leg: Leg) -> List<Round> {
  straight = bearing_of(played.position.toward(leg.mark)).round()
  var tried = List<Round>()
  for turn in -72..=72 by 4 {
    for power in 16..=100 by 12 {
      var next = copy played
      _ = next.play(Shot { bearing: (straight + F64(turn)).floor_mod(360.0), power })
      tried.push(next)
    }
  }

  tried
}

fn nearest_apart(tried: [Round], leg: Leg, width: Int) -> List<Round> {
  var kept = List<Round>()
  for played in tried.sorted_by(other => distance(other.position, leg.mark)) {
    if kept.size == width { break }
    if kept.all(other => distance(other.position, played.position) > F64(played.radius)) {
      kept.push(played)
    }
  }

  kept
}
