// The shortcuts, which the toolbar and the speeds' fields both answer.
import widgets/shortcuts { Command }

pub type Shortcut = undo | redo | help

pub const commands: List<Command<Shortcut>> = [
  Command { id: :undo, label: "Undo", keys: "mod+z" },
  Command { id: :redo, label: "Redo", keys: "mod+shift+z" },
  Command { id: :help, label: "Show this help", keys: "?" },
]

// A `shortcuts.Listener` leaves these keys to a text field. This is for a field that wants them.
pub fn shortcut_of(event: KeyEvent) -> Shortcut? {
  pressed = try shortcuts.keys_of(event)
  commands.first_where(command => command.keys == pressed)?.id
}
