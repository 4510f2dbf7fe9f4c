// The keyboard shortcuts.
import widgets/shortcuts { Command }
import ./screen
import ./state

pub type Action = next | previous | new_report | undo | redo | help

pub const all: List<Command<Action>> = [
  Command { id: :next, label: "Next report or job", keys: "j" },
  Command { id: :previous, label: "Previous report or job", keys: "k" },
  Command { id: :new_report, label: "Log a message", keys: "n" },
  Command { id: :undo, label: "Undo", keys: "mod+z" },
  Command { id: :redo, label: "Redo", keys: "mod+shift+z" },
  Command { id: :help, label: "How it works", keys: "?" },
]

pub fn run(id: Action) {
  match id {
    :next => screen.step(1)
    :previous => screen.step(-1)
    :new_report => screen.open_form(:new_report)
    :undo => state.undo_last()
    :redo => state.redo_last()
    :help => screen.open_form(:help)
  }
}
