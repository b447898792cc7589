// The keyboard shortcuts.
import widgets/shortcuts { Command }
import ./diagram/hand
import ./preview
import ./wiring
import ./work

pub type Action = play | step | reset | rewire | undo | redo | help

pub const undo_keys = "mod+z"
pub const redo_keys = "mod+shift+z"

pub const all: List<Command<Action>> = [
  Command { id: :play, label: "Run or pause", keys: "r" },
  Command { id: :step, label: "Make one step", keys: "s" },
  Command { id: :reset, label: "Reset the machine", keys: "0" },
  Command { id: :rewire, label: "Switch between direct and cascade", keys: "w" },
  Command { id: :undo, label: "Undo", keys: undo_keys },
  Command { id: :redo, label: "Redo", keys: redo_keys },
  Command { id: :help, label: "How it works", keys: "?" },
]

pub var is_help_open = false
var listener = shortcuts.Listener()

pub fn show_help(is_open: Bool) { @is_help_open = is_open }

pub fn press(event: KeyEvent) {
  if event.key == "Escape" { hand.abandon() }
  pressed = @listener.press(event, all) else return
  match pressed {
    :play => preview.play_or_pause()
    :step => preview.step()
    :reset => preview.reset()
    :rewire => wiring.choose(if wiring.shown == :direct { :cascade } else { :direct })
    :undo => work.undo()
    :redo => work.redo()
    :help => show_help(true)
  }
}
