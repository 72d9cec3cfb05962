// The shot that's being lined up.
import browser
import ./ball { Shot, Stage }
import ./game
import ./geometry { Vector, vector }
import ./pull
import ./roll { Roll }
import ./round { Round }

const opening_power = 20

pub data Drag { pointer: Int, from: Vector, to: Vector }

// What a shot is lined up for. Starting over on the tee changes only the mulligans.
data Occasion { can_strike: Bool, stage: Stage, mulligans: Size? }

live occasion = Occasion {
  can_strike: game.can_strike,
  stage: game.stage,
  mulligans: game.own?.mulligans,
}

// An aim from the keys or a mulligan has no drag, and a drag that's too short has no shot.
data Aim { occasion: Occasion, drag: Drag?, shot: Shot? }

var aim: Aim? = none

pub live drag: Drag? = @aim?.drag
pub live shot: Shot? = @aim?.shot

// The player sees where the shot first meets land, and has to judge the rest.
pub live preview: Roll? = if game.own is some(played) and @shot is some(shot) {
  some(played.try_out(shot, stops_at_land: true))
} else {
  none
}

fn line_up(shot: Shot?, drag: Drag? = none) {
  // The aim is for the round as it stands now.
  claim @aim?.occasion == old @occasion

  @aim = Aim { occasion: @occasion, drag, shot }
}

// A shot that was lined up for one lie mustn't be played from another.
task drop_stale_shot {
  restart on @occasion

  claim if (old @aim)?.occasion == old @occasion {
    identical(@shot, old @shot)
  } else {
    @shot is none
  }

  if @aim?.occasion != @occasion { cancel() }
}

// Whether a finger has landed while any other is down. The browser is asked, since it stops
// reporting fingers once it has taken them for a pinch.
fn is_extra_finger(event: PointerEvent) -> Bool {
  event.touch and browser.event_of(event.handle)?.as<browser.PointerEvent>()?.is_primary == false
}

pub fn press(event: PointerEvent) {
  claim is_extra_finger(event) returned false or (@drag is none and @shot is none)

  if is_extra_finger(event) { return cancel() }
  if event.button != 0 or @drag is not none { return }
  if game.is_scouting { return game.toggle_scouting() }
  if not game.can_strike { return }
  at = vector(event.x, event.y)
  line_up(none, drag: Drag { pointer: event.id, from: at, to: at })
}

pub fn move(event: PointerEvent) {
  claim if old @drag is none { @drag is none and identical(@shot, old @shot) }

  if @drag is some(held) and held.pointer == event.id {
    (to, screen) = (vector(event.x, event.y), vector(event.width, event.height))
    line_up(pull.shot_for(to - held.from, screen), drag: Drag { ..held, to })
  }
}

pub fn release(event: PointerEvent) {
  claim Round.play.calls.size <= if old @drag is none { 0 } else { 1 }

  if @drag?.pointer == event.id { strike() }
}

// The first key starts from a gentle shot toward the caddie's mark.
pub fn adjust(tenths: Int, more_power: Int) {
  played = game.own else return
  if not game.can_strike or @drag is not none { return }
  to_mark = played.position.toward(played.course.legs[played.stage()].mark)
  before = @shot else Shot { bearing: ball.bearing_of(to_mark).round(), power: opening_power }
  line_up(before.adjusted(tenths, more_power))
  Window.focus("course")
}

// A mulligan lines up the shot that it takes back. As with the keys, the course gets the focus, so
// that leaving it drops the shot.
pub fn take_mulligan() {
  if undo_and_line_up() { Window.focus("course") }
}

// Returns false if there was no stroke to take back.
fn undo_and_line_up() -> Bool {
  spec last_shot = (old game.own)?.shots.last()
  claim game.undo_and_keep() called
  claim result == (last_shot is not none)
  claim if result { identical(@shot, last_shot) and @drag is none }
  claim if not result { identical(@aim, old @aim) }

  // A shot that was lined up any earlier would be for the old lie, and be dropped as stale.
  claim before line_up(_) { game.undo_and_keep returned _ }

  undone = game.undo_and_keep() else return false
  line_up(undone)
  true
}

pub fn strike() {
  // A stroke uses up the shot, so a repeated event finds none to play.
  claim Round.play.calls.size <= if old @shot is none { 0 } else { 1 }
  claim @shot is none and @drag is none
  claim if old @shot is some(aimed) { game.strike(aimed) called }

  if @shot is some(shot) { game.strike(shot) }
  cancel()
}

pub fn cancel() { @aim = none }
