// A match: the player's round, beside a rival's that's already finished.
import ./card { Score }
import ./round { Round }
import ./timeline

pub table Outcome | words: Str {
  won             | "You win"
  lost            | "Your rival wins"
  tied            | "A tie"
}

// All that may be shown of the rival's journey, which is a stroke for each of the player's.
pub fn rival_so_far(mine: Round, whole: Round) -> Round {
  require whole.is_over()
  claim identical(result.rolls[..], whole.rolls[..mine.rolls.size])
  claim result.radius == mine.radius and result.mulligans == whole.mulligans

  whole.as_far_as(mine.stage())
}

// At every moment, in play and in the replay, the two balls are on one stroke and of one size.
pub proof fn balls_keep_step(mine: Round, rival: Round, progress: F64) {
  require rival.rolls.size == mine.rolls.size
  claim if timeline.pose_at(mine, progress) returns own
      and timeline.pose_at(rival, progress) returns other {
    own.stage == other.stage and identical(own.radius(), other.radius())
  }
}

pub fn outcome(mine: Score, rival: Score) -> Outcome {
  // A nearer finish wins, however many mulligans it took.
  claim if mine.centimeters != rival.centimeters {
    result == if mine.centimeters < rival.centimeters { :won } else { :lost }
  } else {
    (result == :won) == (mine.mulligans < rival.mulligans)
  }

  claim (result == :tied) == (mine == rival)

  if mine.beats(rival) { :won } else if rival.beats(mine) { :lost } else { :tied }
}
