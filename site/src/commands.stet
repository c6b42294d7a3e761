// The keyboard shortcuts that work anywhere on the page.
import widgets/shortcuts { Command }
import ./painting
import ./viewpoint { Layer }
import ./workspace

pub type Action = show(Layer) | turn_round | undo | redo | cancel | help

pub var shows_help = false
var listener = shortcuts.Listener()

pub const all: List<Command<Action>> = [
  Command { id: :show(:earlier), label: Layer.earlier.label, keys: "1" },
  Command { id: :show(:latest), label: Layer.latest.label, keys: "2" },
  Command { id: :show(:forecast), label: Layer.forecast.label, keys: "3" },
  Command { id: :show(:plan), label: Layer.plan.label, keys: "4" },
  Command { id: :turn_round, label: "Look from the other end", keys: "e" },
  Command { id: :undo, label: "Undo", keys: "mod+z" },
  Command { id: :redo, label: "Redo", keys: "mod+shift+z" },
  Command { id: :cancel, label: "Drop the stroke and the tool", keys: "escape" },
  Command { id: :help, label: "Show these keys", keys: "?" },
]

pub fn set_help(is_shown: Bool) { @shows_help = is_shown }

pub fn press(event: KeyEvent) {
  if viewpoint.is_previewing { return }
  chosen = @listener.press(event, all) else return

  // Most commands change what's under the pointer, so a stroke can't go on through one.
  painting.cancel()
  match chosen {
    :show(layer) => viewpoint.show_layer(layer)
    :turn_round => viewpoint.face(if viewpoint.end == :front { :rear } else { :front })
    :undo => workspace.undo_change()
    :redo => workspace.redo_change()
    :cancel => painting.choose_tool(:select)
    :help => @shows_help = true
  }
}
