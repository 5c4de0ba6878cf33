// The buttons at the top right, and their shortcuts.
import browser
import icons { Icon }
import widgets/shortcuts { Command }
import widgets/toasts { ToastList }
import widgets/tooltips { Tooltips }
import ./address
import ./workbench

type Shortcut = undo | redo

const commands: List<Command<Shortcut>> = [
  Command { id: :undo, label: "Undo", keys: "mod+z" },
  Command { id: :redo, label: "Redo", keys: "mod+shift+z" },
]

var listener = shortcuts.Listener()

pub fn key_down(event: KeyEvent) {
  match @listener.press(event, commands) {
    some(:undo) => workbench.undo()
    some(:redo) => workbench.redo()
    none => {}
  }
}

action copy_link() {
  skip if running

  address.save(workbench.settled)
  if await Clipboard.write(window.location.href) {
    toasts.show("Copied a link to this sound.", kind: :success)
  } else {
    toasts.show("This browser wouldn't copy it, but the address bar has the link.", kind: :warning)
  }
}

pub view Toolbar() {
  <div class="tools">
    <Tool label="Undo" disabled={not workbench.can_undo} on.click={workbench.undo()}>
      <Icon name={icons.undo_2}/>
    </Tool>
    <Tool label="Redo" disabled={not workbench.can_redo} on.click={workbench.redo()}>
      <Icon name={icons.redo_2}/>
    </Tool>
    <Tool label="Copy a link" on.click={copy_link()}><Icon name={icons.link}/></Tool>
    <Tooltips/>
    <ToastList/>
  </div>
}

view Tool(label: Str, children: view(), ...button) {
  <button class="ghost icon" aria-label={label} data-tip={label} ...>children()</button>
}
