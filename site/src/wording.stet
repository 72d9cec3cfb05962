// The words for places, lengths and results.
import ./ball { Shot, Stage }
import ./card { Score }
import ./contest
import ./course { putting_stage }
import ./geometry { centimeters_in }
import ./round { Round }

pub table waters_at(stage: Stage) -> Str {
  0    => "Ocean"
  1    => "Gulf"
  2    => "Bay"
  3    => "Lagoon"
  4    => "Inlet"
  5    => "Cove"
  6    => "Gully"
  else => "Rock pool"
}

// It goes by where the stroke starts, and the putt's lasts to the end.
pub fn heading(played: Round, stage: Stage) -> Text {
  is_adrift = played.as_far_as(min(stage, putting_stage)).is_out_of_reach()
  if is_adrift { "Adrift" } else { waters_at(stage) }
}

pub fn length_text(centimeters: Int) -> Text {
  if centimeters < 100 { return "{centimeters} cm" }
  tenths = (centimeters + 5) / 10
  if tenths < 100 and tenths % 10 != 0 { return "{tenths / 10}.{tenths % 10} m" }
  "{((centimeters + 50) / 100).with_commas()} m"
}

pub fn aim_text(shot: Shot) -> Text { "Bearing {shot.bearing.to_fixed(1)}°, power {shot.power}%" }

// How far from the flag a round ended, beside the other round of a match. Both are in centimeters.
fn finish_text(finish: Size, other: Size) -> Text {
  rounded = length_text(finish)
  if finish != other and rounded == length_text(other) { exact_text(finish) } else { rounded }
}

fn exact_text(centimeters: Size) -> Text {
  "{(centimeters / 100).with_commas()}.{(centimeters % 100).zero_pad(2)} m"
}

// Finishes that read the same are level, so then it's the mulligans that decide.
pub proof fn finishes_read_apart(mine: Size, rival: Size) {
  claim (finish_text(mine, rival) == finish_text(rival, mine)) == (mine == rival)

  // Commas don't make two counts of meters look alike.
  decimal_without_commas(mine / 100)
  decimal_without_commas(rival / 100)
}

// The verdict on a round that has no rival.
pub fn verdict(score: Score) -> Text { own_finish(score, length_text(score.centimeters)) }

pub data MatchResult { verdict: Text, outcome: Text, rival: Text }

pub fn match_result(mine: Score, rival: Score) -> MatchResult {
  MatchResult {
    verdict: own_finish(mine, finish_text(mine.centimeters, rival.centimeters)),
    outcome: contest.outcome(mine, rival).words,
    rival: rival_finish(rival, finish_text(rival.centimeters, mine.centimeters)),
  }
}

fn own_finish(score: Score, distance: Str) -> Text {
  if score.centimeters > 0 { return "{distance} from the flag" }
  if score.mulligans == 0 { "Holed in a perfect eight!" } else { "Holed!" }
}

fn rival_finish(score: Score, distance: Str) -> Text {
  finish = if score.centimeters > 0 { "finished {distance} away" } else { "holed out" }
  "Your rival {finish} with {score.mulligans.with_noun("mulligan")}"
}

pub fn summary(played: Round) -> Text {
  traveled = length_text(centimeters_in(played.rolls.sum(rolled => rolled.track.length())))
  banks = played.rolls.sum(rolled => rolled.banks.size)
  "{traveled} afloat, {banks.with_noun("bank")}, {played.mulligans.with_noun("mulligan")}"
}

expect [0, 99, 100, 104, 105, 994, 995, 1049, 123_456].map(length_text)
  == ["0 cm", "99 cm", "1 m", "1 m", "1.1 m", "9.9 m", "10 m", "10 m", "1,235 m"]
