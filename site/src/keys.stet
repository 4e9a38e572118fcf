// The keyboard's shortcuts.
import widgets/shortcuts { Command }
import ./harbor

pub type Action = turn(Int) | push(Int) | lengthen(Int) | pour | declare_ready | trim_and_sail

pub const commands: List<Command<Action>> = [
  Command { id: :turn(1), label: "Raise the spout", keys: "up" },
  Command { id: :turn(-1), label: "Lower the spout", keys: "down" },
  Command { id: :push(1), label: "More force", keys: "right" },
  Command { id: :push(-1), label: "Less force", keys: "left" },
  Command { id: :lengthen(1), label: "Longer burst", keys: "l" },
  Command { id: :lengthen(-1), label: "Shorter burst", keys: "s" },
  Command { id: :pour, label: "Pour", keys: "p" },
  Command { id: :declare_ready, label: "Declare her ready", keys: "r" },
  Command { id: :trim_and_sail, label: "Trim and sail", keys: "t" },
]

var listener = shortcuts.Listener()

pub fn press(event: KeyEvent) {
  chosen = @listener.press(event, commands) else return
  match chosen {
    :turn(step) => harbor.set_aim(harbor.aim.nudged(angle: step))
    :push(step) => harbor.set_aim(harbor.aim.nudged(force: step))
    :lengthen(step) => harbor.set_aim(harbor.aim.nudged(tenths: step))
    // A key that's held down mustn't empty the silo.
    :pour => if not event.repeat { harbor.pour() }
    :declare_ready => harbor.declare_ready()
    // Nor must it bring back a sailing that was called off.
    :trim_and_sail => if not event.repeat { harbor.trim_and_sail() }
  }
}
