// The keys, which can do all that the pointer can.
import widgets/shortcuts { Command }
import ./aiming
import ./game
import ./round { Round }

// A turn is in tenths of a degree, clockwise.
pub type Act = turn(tenths: Int) | add_power(Int) | strike | cancel | scout | take_mulligan

pub const commands: List<Command<Act>> = [
  Command { id: Act.turn(-5), label: "Aim to the left", keys: "left" },
  Command { id: Act.turn(5), label: "Aim to the right", keys: "right" },
  Command { id: Act.turn(-1), label: "Aim 0.1° to the left", keys: "a" },
  Command { id: Act.turn(1), label: "Aim 0.1° to the right", keys: "d" },
  Command { id: Act.add_power(1), label: "More power", keys: "up" },
  Command { id: Act.add_power(-1), label: "Less power", keys: "down" },
  Command { id: Act.strike, label: "Strike", keys: "space" },
  Command { id: Act.cancel, label: "Stop aiming", keys: "escape" },
  Command { id: Act.scout, label: "See the flag", keys: "f" },
  Command { id: Act.take_mulligan, label: "Take a mulligan", keys: "m" },
]

const larger_steps: List<Command<Act>> = [
  Command { id: Act.turn(-100), label: "Aim far to the left", keys: "shift+left" },
  Command { id: Act.turn(100), label: "Aim far to the right", keys: "shift+right" },
  Command { id: Act.add_power(10), label: "Much more power", keys: "shift+up" },
  Command { id: Act.add_power(-10), label: "Much less power", keys: "shift+down" },
]

var listener = shortcuts.Listener()

// A key that has nothing to do is left to the button or the slider that has the focus.
fn applies(act: Act) -> Bool {
  match act {
    :turn(_) | :add_power(_) => game.can_strike
    :strike => aiming.shot is not none
    :cancel | :scout | :take_mulligan => true
  }
}

fn act_for(event: KeyEvent) -> Act? {
  @listener.press(event, (commands + larger_steps).filter(command => applies(command.id)))
}

pub fn press(event: KeyEvent) {
  claim Round.play.calls.size <= 1

  act = act_for(event) else return
  match act {
    :turn(tenths) => aiming.adjust(tenths, 0)
    :add_power(more) => aiming.adjust(0, more)
    :strike => aiming.strike()
    :cancel => aiming.cancel()
    :scout => if not event.repeat { game.toggle_scouting() }
    :take_mulligan => if not event.repeat { aiming.take_mulligan() }
  }
}
