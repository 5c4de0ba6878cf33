// The buttons at the top right, and their shortcuts.
import browser
import icons { Icon }
import router
import widgets/shortcuts
import widgets/toasts { ToastList }
import widgets/tooltips { Tooltips }
import ./address
import ./help { Help }
import ./hotkeys { commands }
import ./workbench

var listener = shortcuts.Listener()
var shows_help = false

pub fn key_down(event: KeyEvent) {
  match @listener.press(event, commands) {
    some(:undo) => workbench.jump(:undo)
    some(:redo) => workbench.jump(:redo)
    some(:help) => @shows_help = true
    none => {}
  }
}

action copy_link() {
  skip if running

  // After a burst of edits the address bar lags a little, but the router's own address doesn't.
  address.save(workbench.finished)
  if await Clipboard.write("{window.origin}{router.url}") {
    toasts.show("Copied a link to this sound.", kind: :success)
  } else {
    toasts.show("This browser wouldn't copy it, but the address bar has the link.", kind: :warning)
  }
}

pub view Toolbar() {
  <div class="tools">
    <Tool label="Undo" disabled={not workbench.can_undo} on.click={workbench.jump(:undo)}>
      <Icon name={icons.undo_2}/>
    </Tool>
    <Tool label="Redo" disabled={not workbench.can_redo} on.click={workbench.jump(:redo)}>
      <Icon name={icons.redo_2}/>
    </Tool>
    <Tool label="Copy a link" on.click={copy_link()}><Icon name={icons.link}/></Tool>
    <Tool label="How it works" on.click={@shows_help = true}><Icon name={icons.info}/></Tool>
    <Tooltips/>
    <ToastList/>
  </div>
  if @shows_help {
    <Help on.close={@shows_help = false}><shortcuts.Sheet commands={commands}/></Help>
  }
}

view Tool(label: Str, children: view(), ...button) {
  <button class="ghost icon" aria-label={label} data-tip={label} ...>children()</button>
}
