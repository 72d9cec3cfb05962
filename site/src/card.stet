// The best result on each hole. Nearer to the flag is better, and fewer mulligans break a tie.
import json { Json }
import ./course { Hole }
import ./geometry { centimeters_in }
import ./link { Journey }
import ./round { Round }

// A ball that's holed is 0 centimeters away.
pub data Score { centimeters: Size, mulligans: Size }
pub Score is Json

// A best score from before journeys were kept has none.
pub data Card { best: Map<Hole, Score> = Map(), journeys: Map<Hole, Journey> = Map() }
pub Card is Json

pub fn Score.of(played: Round) -> Score {
  // No miss reads as holed.
  claim if played.is_holed() returns is_in { (result.centimeters == 0) == is_in }
  claim result.mulligans == played.mulligans

  missed_by = max(centimeters_in(played.distance_to_flag()), 1)
  Score { centimeters: if played.is_holed() { 0 } else { missed_by }, mulligans: played.mulligans }
}

pub fn Score.beats(self, other: Score) -> Bool {
  (@centimeters, @mulligans) < (other.centimeters, other.mulligans)
}

spec fn is_as_good(score: Score, other: Score) -> Bool {
  score.centimeters < other.centimeters
    or (score.centimeters == other.centimeters and score.mulligans <= other.mulligans)
}

pub fn Card.record(edit self, played: Round) {
  require played.is_over()

  // The hole that was played ends up with this round's score, or an earlier one that's as good.
  claim if Score.of(played) returns earned {
    @best.get(played.course.hole) is some(kept)
      and is_as_good(kept, earned)
      and (kept == earned or kept == (old @best).get(played.course.hole))
  }

  // No round can spoil an earlier result, on this hole or another.
  claim every number, earlier in old @best {
    @best.get(number) is some(kept) and is_as_good(kept, earlier)
  }

  claim every other: Hole {
    other == played.course.hole or @best.get(other) == (old @best).get(other)
  }

  // The journey that's kept is the earliest that got the best score, of those that are known.
  claim if Score.of(played) returns earned {
    spec number = played.course.hole
    spec earlier = (old @journeys).get(number)
    if (old @best).get(number) is some(standing)
        and is_as_good(standing, earned)
        and (standing != earned or earlier is not none) {
      identical(self, old self)
    } else {
      @best.get(number) == earned
        and @journeys.get(number) is some(kept)
        and identical(kept.shots, played.shots)
        and kept.mulligans == played.mulligans
    }
  }

  claim every other: Hole {
    other == played.course.hole or identical(@journeys.get(other), (old @journeys).get(other))
  }

  (hole, score) = (played.course.hole, Score.of(played))
  if @best.get(hole) is some(best)
      and (best.beats(score) or (best == score and @journeys.has(hole))) {
    return
  }

  @best[hole] = score
  @journeys[hole] = Journey.of(played)
}
