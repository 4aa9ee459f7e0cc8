// What the toolbar and the keyboard can do.
import widgets/shortcuts { Command }
import ./files
import ./script

pub type Action = undo | redo | download

pub const all: List<Command<Action>> = [
  Command { id: :undo, label: "Undo", keys: "mod+z" },
  Command { id: :redo, label: "Redo", keys: "mod+shift+z" },
  Command { id: :redo, label: "Redo", keys: "mod+y" },
  Command { id: :download, label: "Download the text", keys: "mod+s" },
]

pub fn run(chosen: Action) {
  match chosen {
    :undo => script.undo_change()
    :redo => script.redo_change()
    :download => files.download()
  }
}
