// What the player is doing on the open hole, and the strokes and mulligans that change their round.
import ./ball { Shot, Stage }
import ./contest
import ./course { Course }
import ./link { Journey, Link }
import ./playback
import ./round { Round }
import ./scorecard
import ./sounds
import ./timeline
import ./unfinished

// `rival` and `shared` are a link's whole journey, which nothing adds to, keeps or records.
pub type Mode =
  | charting
  | alone(own: Round)
  | in_match(own: Round, rival: Round)
  | watching(shared: Round)

fn Mode.own(self) -> edit Round? {
  match edit self {
    :alone(own) | :in_match(own, _) => own
    :charting | :watching(_) => none
  }
}

pub var mode = Mode.charting

// A damaged link is pointed out until a stroke is played.
pub var tells_of_damage = false

// Whether the camera has gone ahead to look at the flag.
pub var is_scouting = false

// The player's own round. It's none while a hole is being laid out, or a journey is being watched.
pub live own: Round? = @mode.own()

// The round that the camera follows.
pub live shown: Round? = if @mode is :watching(shared) { some(shared) } else { @own }

pub live pose = @shown.map(played => timeline.pose_at(played, playback.progress))
pub live stage: Stage = @pose?.stage else 0
pub live is_rolling = @own is some(played) and @stage < played.stage()

pub live can_strike =
  @own is some(played) and not played.is_over() and not @is_rolling and not @is_scouting

// Where the stroke that's being shown is played from.
pub live lie = @own.map(played => played.rolls.get(@stage)?.track.start() else played.position)

pub live rival_so_far: Round? = if @mode is :in_match(mine, whole) {
  some(contest.rival_so_far(mine, whole))
} else {
  none
}

// The rival's stroke is shown in the time that the player's takes.
pub live rival_pose = @rival_so_far.map(played => timeline.pose_at(played, playback.progress))

spec fn strokes_in(played: Round?) -> Int { played?.rolls.size else 0 }

spec fn is_kept(played: Round?) -> Bool {
  last unfinished.keep(kept) returned _ and identical(played, some(kept))
}

spec fn is_round_of(journey: Journey, laid: Course, played: Round) -> Bool {
  identical(played.course, laid)
    and identical(played.shots, journey.shots)
    and played.mulligans == journey.mulligans
}

pub fn leave_hole() { enter(:charting) }

pub fn begin(take laid: Course, wanted: Link) {
  // A link's journey is never taken up as the player's round, and opening it saves nothing.
  claim if wanted is :watch(_) {
    @own is none
  } else {
    last unfinished.resume(_) returned resumed and identical(@own, some(resumed))
  }

  claim never uses Storage.set
  claim if wanted is :watch(journey) {
    @mode is :watching(shared) and is_round_of(journey, old laid, shared)
  }

  claim if wanted is :rival(journey) {
    @mode is :in_match(_, rival) and is_round_of(journey, old laid, rival)
  }

  @tells_of_damage = wanted == :damaged
  match wanted {
    :plain | :damaged => enter(:alone(unfinished.resume(laid)))
    :rival(journey) => enter(:in_match(unfinished.resume(laid), journey.played_on(laid)))
    :watch(journey) => {
      enter(:watching(journey.played_on(laid)))
      playback.replay_from_tee()
    }
  }
}

// A result is saved as the last stroke is played, since the player may leave before it's been
// shown.
task keep_result {
  restart on @own

  claim if old @own is some(ended) and ended.rolls.size == 8 { scorecard.record(ended) called }

  if @own is some(played) and played.is_over() { scorecard.record(played) }
}

fn enter(take next: Mode) {
  // Nothing that's shown is left over from the round before.
  claim identical(@mode, old next)
  claim playback.shown_to == F64(strokes_in(@own)) and playback.replay is none

  @mode = next
  return_to_ball()
}

fn return_to_ball() {
  playback.skip_to(@mode.own()?.stage() else 0)
  @is_scouting = false
}

pub fn start_over() {
  claim strokes_in(@own) == 0
  claim if old @own is some(left) { unfinished.forget(left.course.hole) called }

  played = @own else return
  unfinished.forget(played.course.hole)
  fresh = Round(played.course)
  enter(if @mode is :in_match(_, rival) { :in_match(fresh, rival) } else { :alone(fresh) })
}

// Gives the shot that it undid, if any. For a mulligan, call aiming.take_mulligan, which also lines
// that shot up.
pub fn undo_and_keep() -> Shot? {
  claim identical(result, (old @own)?.shots.last())
  claim strokes_in(@own) == max(strokes_in(old @own) - 1, 0)
  claim if @own is none {
    identical(playback.shown_to, old playback.shown_to)
      and identical(playback.replay, old playback.replay)
  } else {
    playback.shown_to == F64(strokes_in(@own)) and playback.replay is none
  }

  claim if strokes_in(old @own) > 0 { is_kept(@mode.own()) } else { unfinished.keep never called }

  undone = (try @own).shots.last()
  if edit @mode.own() is some(played) and played.undo_stroke() { unfinished.keep(played) }
  return_to_ball()
  undone
}

pub fn toggle_scouting() {
  if @is_scouting or @can_strike { @is_scouting = not @is_scouting }
}

pub fn strike(shot: Shot) {
  claim play_if_ready(shot) called

  if play_if_ready(shot) { sounds.knock(@stage, F64(shot.power) / 100.0) }
}

fn play_if_ready(shot: Shot) -> Bool {
  claim result == old @can_strike
  claim strokes_in(@own) == strokes_in(old @own) + if result { 1 } else { 0 }
  claim if result { Round.play(shot: shot) called and is_kept(@mode.own()) }

  if @can_strike and edit @mode.own() is some(played) and played.play(shot) {
    unfinished.keep(played)
    @tells_of_damage = false
    return true
  }

  false
}
