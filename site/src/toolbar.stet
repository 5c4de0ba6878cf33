// The buttons at the top right, and their shortcuts.
import icons { Icon }
import widgets/shortcuts { Command }
import widgets/tooltips { Tooltips }
import ./workbench

type Shortcut = undo | redo

const commands: List<Command<Shortcut>> = [
  Command { id: :undo, label: "Undo", keys: "mod+z" },
  Command { id: :redo, label: "Redo", keys: "mod+shift+z" },
]

var listener = shortcuts.Listener()

pub fn key_down(event: KeyEvent) {
  match @listener.press(event, commands) {
    some(:undo) => workbench.undo()
    some(:redo) => workbench.redo()
    none => {}
  }
}

pub view Toolbar() {
  <div class="tools">
    <Tool label="Undo" disabled={not workbench.can_undo} on.click={workbench.undo()}>
      <Icon name={icons.undo_2}/>
    </Tool>
    <Tool label="Redo" disabled={not workbench.can_redo} on.click={workbench.redo()}>
      <Icon name={icons.redo_2}/>
    </Tool>
    <Tooltips/>
  </div>
}

view Tool(label: Str, children: view(), ...button) {
  <button class="ghost icon" aria-label={label} data-tip={label} ...>children()</button>
}
