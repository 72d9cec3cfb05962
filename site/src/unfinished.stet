// Keeps each hole's unfinished round in the browser. Only its shots are kept, and they're played
// again to resume it, so no saved text can put the ball where it couldn't have rolled.
import json { Json }
import ./ball { Shot, strokes_per_hole }
import ./course { Course, Hole }
import ./round { Round }

data Saved { shots: List<Shot>, mulligans: Size }
Saved is Json { is_saved = true }

// At ten a second, this many would take thirty years.
const impossible_mulligans = 10_000_000_000

// Each hole has its own key, so tabs on different holes never write over each other.
fn key_for(hole: Hole) -> Text { "round/{hole}" }

pub fn keep(played: Round) {
  // The hole is left with this round, or with nothing if it's over or the browser refused it.
  claim before Storage.set(_, place, written) {
    place == key_for(played.course.hole) and match written {
      some(saved) => not played.is_over() and reads_as(saved, played)
      none => played.is_over() or Storage.set returned false
    }
  }

  claim last Storage.set(_, _, written) returned is_stored and (is_stored or written is none)

  key = key_for(played.course.hole)
  text = json.encode(Saved { shots: played.shots, mulligans: played.mulligans })

  // If there's no room for this round, an earlier state of it mustn't be resumed in its place.
  if played.is_over() or not Storage.set(:local, key, text) { forget(played.course.hole) }
}

pub fn forget(hole: Hole) { _ = Storage.set(:local, key_for(hole), none) }

// Gives the round that was left on this course, or else a new one.
pub fn resume(take laid: Course) -> Round {
  claim identical(result.course, old laid) and not result.is_over()
  claim any Storage.get(_, place) returned found {
    place == key_for(result.course.hole)
      and if found is some(kept) and is_resumable(kept) {
        reads_as(kept, result)
      } else {
        result.shots.is_empty() and result.mulligans == 0
      }
  }

  text = Storage.get(:local, key_for(laid.hole)) else return Round(laid)
  saved = json.try_decode<Saved>(text) else return Round(laid)
  if not saved.could_be_left() { return Round(laid) }
  Round.replayed(laid, saved.shots, saved.mulligans)
}

fn Saved.could_be_left(self) -> Bool {
  @shots.size < strokes_per_hole
    and @shots.all(shot => shot.is_aimable())
    and @mulligans < impossible_mulligans
}

spec fn reads_as(text: Str, played: Round) -> Bool {
  json.try_decode<Saved>(text) is some(saved)
    and saved.shots == played.shots
    and saved.mulligans == played.mulligans
}

spec fn is_resumable(text: Str) -> Bool {
  json.try_decode<Saved>(text) is some(saved) and saved.could_be_left()
}
