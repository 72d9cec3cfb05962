// The round that's being played.
import ./ball { Shot, Stage }
import ./contest
import ./course { Course }
import ./link { Link }
import ./playback
import ./round { Round }
import ./scorecard
import ./sounds
import ./timeline { Pose }
import ./unfinished

// The player's own round. It's none while a hole is being laid out, or a journey is being watched.
pub var current: Round? = none

// The journey that's in the address. Nothing plays it on, keeps it or records it.
var linked: Round? = none

// A damaged link is pointed out until a stroke is played.
pub var tells_of_damage = false

// Whether the camera has gone ahead to look at the flag.
pub var is_scouting = false

pub live is_watching = @current is none and @linked is not none

// The round that the camera follows.
pub live shown: Round? = @current else @linked

pub live pose = @shown.map(played => timeline.pose_at(played, playback.progress))
pub live stage: Stage = @pose?.stage else 0
pub live is_rolling = @current is some(played) and @stage < played.stage()

pub live can_strike =
  @current is some(played) and not played.is_over() and not @is_rolling and not @is_scouting

// Where the stroke that's being shown is played from.
pub live lie = @current.map(played => played.rolls.get(@stage)?.track.start() else played.position)

pub live rival: Round? = if @current is some(mine) and @linked is some(whole) {
  some(contest.rival_so_far(mine, whole))
} else {
  none
}

// The rival's stroke is shown in the time that the player's takes.
pub live rival_pose = @rival.map(played => timeline.pose_at(played, playback.progress))

pub fn distance_to_flag(at: Pose?) -> F64? {
  ((try @shown).course.flag().vector() - (try at).position).length()
}

spec fn strokes_in(played: Round?) -> Int { played?.rolls.size else 0 }

spec fn is_kept(played: Round?) -> Bool {
  last unfinished.keep(kept) returned _ and identical(played, some(kept))
}

pub fn leave_hole() {
  @current = none
  @linked = none
  return_to_ball()
}

pub fn begin(take laid: Course, wanted: Link) {
  // A link's journey is never taken up as the player's round, and opening it saves nothing.
  claim if wanted is :watch(_) {
    identical(@current, old @current)
  } else {
    last unfinished.resume(_) returned own and identical(@current, some(own))
  }

  claim never uses Storage.set
  claim if wanted is :watch(shared) | :rival(shared) {
    @linked is some(opened)
      and identical(opened.course, old laid)
      and identical(opened.shots, shared.shots)
      and opened.mulligans == shared.mulligans
  }

  @tells_of_damage = wanted == :damaged
  if wanted is :watch(shared) {
    @linked = shared.played_on(laid)
    playback.replay_from_tee()
    return
  }

  if wanted is :rival(shared) { @linked = shared.played_on(laid) }
  take_up(unfinished.resume(laid))
}

// A result is saved as the last stroke is played, since the player may leave before it's been
// shown.
task keep_result {
  restart on @current

  claim if old @current is some(ended) and ended.rolls.size == 8 { scorecard.record(ended) called }

  if @current is some(played) and played.is_over() { scorecard.record(played) }
}

fn take_up(take played: Round) {
  // Nothing that's shown is left over from the round before.
  claim identical(@current, some(old played))
  claim playback.shown_to == F64(strokes_in(@current)) and playback.replay is none

  @current = played
  return_to_ball()
}

fn return_to_ball() {
  playback.skip_to(@current?.stage() else 0)
  @is_scouting = false
}

pub fn start_over() {
  claim strokes_in(@current) == 0
  claim if old @current is some(left) { unfinished.forget(left.course.hole) called }

  played = @current else return
  unfinished.forget(played.course.hole)
  take_up(Round(played.course))
}

// This is the round's half of a mulligan. Call aiming.take_mulligan, which hands the shot back too.
pub fn undo_and_keep() {
  claim strokes_in(@current) == max(strokes_in(old @current) - 1, 0)
  claim if @current is none {
    identical(playback.shown_to, old playback.shown_to)
      and identical(playback.replay, old playback.replay)
  } else {
    playback.shown_to == F64(strokes_in(@current)) and playback.replay is none
  }

  claim if strokes_in(old @current) > 0 { is_kept(@current) } else { unfinished.keep never called }

  if @current is none { return }
  if edit @current is some(played) and played.undo_stroke() { unfinished.keep(played) }
  return_to_ball()
}

pub fn toggle_scouting() {
  if @is_scouting or @can_strike { @is_scouting = not @is_scouting }
}

pub fn strike(shot: Shot) {
  claim play_if_ready(shot) called

  if play_if_ready(shot) { sounds.knock(@stage, F64(shot.power) / 100.0) }
}

fn play_if_ready(shot: Shot) -> Bool {
  claim result == old @can_strike
  claim strokes_in(@current) == strokes_in(old @current) + if result { 1 } else { 0 }
  claim if result { Round.play(shot: shot) called and is_kept(@current) }

  if @can_strike and edit @current is some(played) and played.play(shot) {
    unfinished.keep(played)
    @tells_of_damage = false
    return true
  }

  false
}
