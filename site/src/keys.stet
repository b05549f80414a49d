// Playing from the keyboard.
import widgets/shortcuts { Command }
import ./course { hole_count }
import ./game
import ./grip
import ./swing { SwingNumber }

pub type Move =
  | play(SwingNumber)
  | take_back
  | next_swing
  | turn(Int)
  | strengthen(Int)
  | walk(Int)
  | undo
  | redo

pub const commands: List<Command<Move>> = [
  Command { id: :play(1), label: "Play swing 1", keys: "1" },
  Command { id: :play(2), label: "Play swing 2", keys: "2" },
  Command { id: :play(3), label: "Play swing 3", keys: "3" },
  Command { id: :take_back, label: "Take back a stroke", keys: "backspace" },
  Command { id: :turn(-1), label: "Aim anticlockwise", keys: "left" },
  Command { id: :turn(1), label: "Aim clockwise", keys: "right" },
  Command { id: :strengthen(1), label: "Hit harder", keys: "up" },
  Command { id: :strengthen(-1), label: "Hit softer", keys: "down" },
  Command { id: :walk(-1), label: "Previous hole", keys: "p" },
  Command { id: :walk(1), label: "Next hole", keys: "n" },
  Command { id: :undo, label: "Undo", keys: "mod+z" },
  Command { id: :redo, label: "Redo", keys: "mod+shift+z" },
  Command { id: :next_swing, label: "Adjust the next swing", keys: "s" },
]

var listener = shortcuts.Listener()

pub fn press(event: KeyEvent) {
  if grip.is_dragging {
    if event.key == "Escape" { grip.cancel() }
    return
  }

  move = @listener.press(event, commands) else return
  match move {
    :play(number) => if not event.repeat { game.play_swing(number) }
    :take_back => game.take_back()
    :next_swing => game.select(game.selected % 3 + 1)
    :turn(degrees) => game.hold_swing(game.selected_swing.nudged(degrees, 0))
    :strengthen(amount) => game.hold_swing(game.selected_swing.nudged(0, amount))
    :walk(holes) => game.go_to((game.hole_index + holes).floor_mod(hole_count))
    :undo => game.undo_change()
    :redo => game.redo_change()
  }
}

// However long an arrow key is held, it makes one change.
pub fn release(event: KeyEvent) {
  if is_arrow(event) and not grip.is_dragging { game.keep_held_swing() }
}

fn is_arrow(event: KeyEvent) -> Bool { event.key.starts_with("Arrow") }
