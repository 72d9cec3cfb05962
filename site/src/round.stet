// One attempt at a hole: the strokes so far, and where they've left the ball.
import ./ball { Shot, Stage, radius_at, reach_in_radii, strokes_per_hole }
import ./course { Course, Leg, cup_radius, putting_stage }
import ./geometry { Point, distance, is_within, squared_distance, units_per_meter }
import ./roll { Roll }
import ./sounding { is_open }
import ./track { Track }

pub type Round {
  pub readonly course: Course,
  pub readonly shots: List<Shot>,
  pub readonly rolls: List<Roll>,
  pub readonly position: Point,
  pub readonly radius: Size,
  pub readonly mulligans: Size,
}
  claim @rolls.size <= strokes_per_hole and @radius == radius_at(@rolls.size)
  claim every i, rolled in @rolls { rolled.track.radius == radius_at(i) }
  // The ball rests in water, and gets from the tee to there only by rolling.
  claim is_open(@position, @radius)
  claim every i, rolled in @rolls { rolled.track.start() == lie_before(i, @rolls, @course) }
  claim @position == lie_before(@rolls.size, @rolls, @course)
  // Each roll is the one that its shot gives, so the shots are all that has to be saved.
  claim @shots.size == @rolls.size
  claim every i, rolled in @rolls { is_roll_of(rolled, @course, i, @shots[i]) }
  // The replay has a time for each point of each roll.
  claim every rolled in @rolls { rolled.times.size == rolled.track.points.size }
  // It shows what was played, so no method may rewrite one, or move them to another course.
  claim every method {
    kept = min(@rolls.size, old @rolls.size)
    identical(@rolls[..kept], (old @rolls)[..kept]) and identical(@course, old @course)
  }

spec fn lie_before(stroke: Int, rolls: [Roll], laid: Course) -> Point {
  require 0 <= stroke <= rolls.size

  if stroke == 0 { laid.tee() } else { rolls[stroke - 1].track.end() }
}

spec fn is_roll_of(rolled: Roll, laid: Course, stage: Stage, shot: Shot) -> Bool {
  lie = rolled.track.start()
  roll_from(laid, lie, stage, shot) returns _
    and identical(rolled, roll_from(laid, lie, stage, shot))
}

pub fn Round.new(take laid: Course) -> Round {
  claim result.rolls.is_empty() and result.mulligans == 0 and identical(result.course, old laid)

  position = laid.tee()
  Round { course: laid, shots: [], rolls: [], position, radius: radius_at(0), mulligans: 0 }
}

// Plays these shots from the tee, in a round that has had this many mulligans.
pub fn Round.replayed(take laid: Course, shots: [Shot], mulligans: Size) -> Round {
  proved require shots.size <= strokes_per_hole
  claim identical(result.shots[..], shots) and result.mulligans == mulligans
  claim identical(result.course, old laid)

  var played = Round(laid)
  for shot in shots { _ = played.play(shot) }

  played.mulligans = mulligans
  played
}

// So a round that's replayed from another's shots and mulligans is that round.
pub proof fn shots_decide_the_round(played: Round, other: Round) {
  require identical(played.course, other.course), identical(played.shots, other.shots)
  require played.mulligans == other.mulligans
  claim identical(played, other)

  shots_decide_the_rolls(played, other, played.rolls.size)
}

proof fn shots_decide_the_rolls(played: Round, other: Round, strokes: Int) {
  require identical(played.course, other.course), identical(played.shots, other.shots)
  require 0 <= strokes <= played.rolls.size
  claim every i in 0..strokes { identical(played.rolls[i], other.rolls[i]) }
  decreases strokes

  if strokes > 0 { shots_decide_the_rolls(played, other, strokes - 1) }
}

pub fn Round.stage(self) -> Stage { @rolls.size }
pub fn Round.is_over(self) -> Bool { @rolls.size == strokes_per_hole }

// Plays a stroke, and halves the ball. Returns false if all eight have been played.
pub fn Round.play(edit self, shot: Shot) -> Bool {
  claim result == (old @rolls.size < 8)
  claim if result {
    2 * @radius == old @radius and @rolls.size == old @rolls.size + 1
  }

  claim if result and (old self).try_out(shot) returns tried {
    identical(@rolls, old @rolls + [tried])
  }

  claim if result { identical(@shots, old @shots + [shot]) } else { identical(self, old self) }
  claim identical(@course, old @course) and @mulligans == old @mulligans

  if @is_over() { return false }
  rolled = @try_out(shot)
  prove is_roll_of(rolled, @course, @stage(), shot)

  // The halved ball fits wherever the whole one came to rest.
  proof sounding.smaller_fits(rolled.track.end(), @radius, @radius / 2)
  @position = rolled.track.end()
  @radius /= 2
  @shots.push(shot)
  @rolls.push(rolled)
  true
}

// What a shot would do, without playing it.
pub fn Round.try_out(self, shot: Shot, stops_at_land: Bool = false) -> Roll {
  claim result.track.radius == @radius and result.track.start() == @position
  claim result.times.size == result.track.points.size

  // The shot that's asked for is the one that's struck, and only the eighth feels the whirlpool.
  claim before roll.strike(_, struck, pool, stops) {
    identical(struck, shot)
      and stops == stops_at_land
      and pool == if @rolls.size == 7 { some(@course.cup()) } else { none }
  }

  roll_from(@course, @position, @stage(), shot, stops_at_land: stops_at_land)
}

fn roll_from(
  laid: Course,
  lie: Point,
  stage: Stage,
  shot: Shot,
  stops_at_land: Bool = false,
) -> Roll {
  radius = radius_at(stage)
  from = Track.launch(lie, radius, radius / 2) else panic("the ball rests in water")
  whirlpool = if stage == putting_stage { some(laid.cup()) } else { none }
  roll.strike(from, shot, whirlpool: whirlpool, stops_at_land: stops_at_land)
}

// Undoes the last stroke along with its halving, and counts a mulligan.
pub fn Round.undo_stroke(edit self) -> Bool {
  claim result == (old @rolls.size > 0)
  claim if result {
    @radius == 2 * old @radius and @rolls.size == old @rolls.size - 1
  }

  claim if result { identical(@rolls, (old @rolls)[..old @rolls.size - 1]) }
  claim if result { identical(@shots, (old @shots)[..old @shots.size - 1]) }
  claim if result { @mulligans == old @mulligans + 1 } else { identical(self, old self) }
  claim identical(@course, old @course)

  undone = @rolls.pop() else return false
  @shots.pop()
  @position = undone.track.start()
  @radius = undone.track.radius
  @mulligans += 1
  true
}

// So taking a stroke back, and then playing its shot, gives the very same strokes.
pub proof fn same_shot_same_stroke(played: Round, again: Round) {
  require played.shots.last() is some(undone)
    and identical(again.shots[..], played.shots[..played.shots.size - 1] + [undone])
  require identical(again.course, played.course)
  claim identical(again.rolls, played.rolls) and again.position == played.position

  shots_decide_the_rolls(played, again, played.rolls.size)
}

// The round without its later strokes.
pub fn Round.as_far_as(self, strokes: Stage) -> Round {
  spec kept = min(strokes, @rolls.size)
  claim identical(result.rolls[..], @rolls[..kept]) and identical(result.shots[..], @shots[..kept])
  claim identical(result.course, @course) and result.mulligans == @mulligans

  next = @rolls.get(strokes) else return self
  Round {
    course: @course,
    shots: @shots[..strokes].list(),
    rolls: @rolls[..strokes].list(),
    position: next.track.start(),
    radius: next.track.radius,
    mulligans: @mulligans,
  }
}

pub fn Round.distance_to_flag(self) -> F64 { distance(@position, @course.flag()) }

// The claims give lengths in eighths of a meter, so that they share no constant with the code.
spec fn eighths(count: Int) -> Int { count * units_per_meter / 8 }

pub fn Round.is_holed(self) -> Bool {
  // The cup is 75 cm across.
  claim result == (@rolls.size == 8 and is_within(@position, @course.flag(), eighths(3)))

  @is_over() and squared_distance(@position, @course.flag()) <= cup_radius * cup_radius
}

// Whether the strokes that are left would fall short of the cup, even at full power in open water.
pub fn Round.is_out_of_reach(self) -> Bool {
  claim result == not is_within(@position, @course.flag(), farthest_to_hole_from(self))

  var reach = cup_radius
  for stage in @stage()..strokes_per_hole { reach += reach_in_radii * radius_at(stage) }

  squared_distance(@position, @course.flag()) > reach * reach
}

// A stroke goes up to 18 radii. The radii that are left add up to the ball's width, less 25 cm.
spec fn farthest_to_hole_from(played: Round) -> Int {
  18 * (2 * played.radius - eighths(2)) + eighths(3)
}

// A round that's out of reach stays so, and is never holed, given that a stroke goes no further
// than 18 radii unless it gets to the whirlpool. That part is tested, in roll.tests.
pub proof fn out_of_reach_is_lost(played: Round, next: Round) {
  require next.course.flag() == played.course.flag(), next.rolls.size == played.rolls.size + 1
  require is_within(played.position, next.position, 18 * played.radius)
  claim if played.is_out_of_reach() returns true and next.is_out_of_reach() returns is_lost {
    is_lost
  }

  claim if played.is_out_of_reach() returns true and next.is_holed() returns is_won { not is_won }

  (from, to, flag) = (played.position, next.position, next.course.flag())
  (stroke, rest) = (18 * played.radius, farthest_to_hole_from(next))
  if is_within(to, flag, rest) {
    geometry.lengths_add(from.x - to.x, from.y - to.y, stroke, to.x - flag.x, to.y - flag.y, rest)
  }
}
