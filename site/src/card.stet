// The best result on each hole. Nearer to the flag is better, and fewer mulligans break a tie.
import json { Json }
import ./course { Hole }
import ./geometry { centimeters_in }
import ./round { Round }

// A ball that's holed is 0 centimeters away.
pub data Score { centimeters: Size, mulligans: Size }
pub Score is Json

pub data Card { best: Map<Hole, Score> = Map() }
pub Card is Json

pub fn Score.of(played: Round) -> Score {
  centimeters = if played.is_holed() { 0 } else { centimeters_in(played.distance_to_flag()) }
  Score { centimeters, mulligans: played.mulligans }
}

spec fn is_as_good(score: Score, other: Score) -> Bool {
  score.centimeters < other.centimeters
    or (score.centimeters == other.centimeters and score.mulligans <= other.mulligans)
}

pub fn Card.record(edit self, hole: Hole, score: Score) {
  claim @best.get(hole) == score or @best.get(hole) == (old @best).get(hole)
  claim @best.get(hole) is some(kept) and is_as_good(kept, score)

  // No round can spoil an earlier result, on this hole or another.
  claim every number, earlier in old @best {
    @best.get(number) is some(kept) and is_as_good(kept, earlier)
  }

  claim every other: Hole { other == hole or @best.get(other) == (old @best).get(other) }

  if @best.get(hole) is some(best)
      and (best.centimeters, best.mulligans) <= (score.centimeters, score.mulligans) {
    return
  }

  @best[hole] = score
}
