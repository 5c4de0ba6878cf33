// A browser makes no click for a finger that shares the screen with another, so this does. It hears
// the whole page, so a control needs nothing but its `on.click`.
import browser

// The piano's keys and the sliders aren't here, since they answer a finger as it lands. A tap
// outside a dialog counts as being on it.
const controls = "button:not(#piano *), label, select, input:not([type=range]), dialog"

// A finger that strays by more pixels than this is sliding. Chromium allows a lone one as many.
const most_wobble = 15.0

data Tap { control: HTMLElement, x: F64, y: F64 }

// The fingers that are on a control and haven't slid, by their ids.
var taps = Map<Int, Tap>()

// Whether there have been two fingers on the screen since it last had none.
var is_shared = false

// Whether a click has been made here since a pointer last came down.
var has_clicked = false

task listen {
  document.on_pointerdown(event => begin(event), capture: true)
  document.on_pointermove(event => follow(event), capture: true)
  document.on_pointerup(event => finish(event), capture: true)
  document.on_pointercancel(event => forget(event), capture: true)
  document.on_click(event => drop_repeat(event), capture: true)
}

fn begin(event: browser.PointerEvent) {
  @has_clicked = false
  if event.pointer_type != "touch" { return }
  @is_shared = not event.is_primary
  control = event.target_element?.closest(controls)?.as<HTMLElement>() else return
  @taps[event.pointer_id] = Tap { control, x: event.client_x, y: event.client_y }
}

fn follow(event: browser.PointerEvent) {
  tap = @taps.get(event.pointer_id) else return
  if (event.client_x - tap.x).hypot(event.client_y - tap.y) > most_wobble { forget(event) }
}

fn forget(event: browser.PointerEvent) { _ = @taps.swap_remove(event.pointer_id) }

fn finish(event: browser.PointerEvent) {
  follow(event)
  tap = @taps.swap_remove(event.pointer_id) else return
  if @is_shared and not tap.control.matches(":disabled") { press(tap) }
}

// Does what the browser would for a lone finger. Moving the focus accepts a speed that's been
// typed.
action press(tap: Tap) {
  overlap if running

  tap.control.focus(focus_visible: false, prevent_scroll: true)
  (x, y) = (tap.x, tap.y)
  click = MouseEvent("click", client_x: x, client_y: y, detail: 1, bubbles: true, cancelable: true)
  _ = await tap.control.dispatch_event(click)
  @has_clicked = true
  if tap.control.as<HTMLSelectElement>() is some(list) and list.supports("showPicker") {
    list.show_picker()
  }
}

// In a browser that does click for such a finger, the tap mustn't count twice.
fn drop_repeat(event: browser.PointerEvent) {
  if @has_clicked and event.is_trusted and event.detail > 0 {
    event.prevent_default()
    event.stop_propagation()
  }
}
