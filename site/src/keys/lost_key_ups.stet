// There are times when the page isn't told that a key has come up. So that no note sticks, this
// lets go of the keys as each of those times begins. The latch always carries on.
import browser
import ./player

// A Mac doesn't report keys that come up while Command is down.
pub fn key_down(event: KeyEvent) {
  if event.meta { lift_hands() }
}

// A key that's let go in another window is never reported.
task lift_hands_on_leaving {
  loop {
    await Window.wait_for(["blur"])
    lift_hands()
  }
}

// Nor is one that comes up while the browser has a list or a menu open, or while it's dragging some
// text. The events are captured, since a dialog keeps some to itself.
task release_keys_for_browser {
  document.on_mousedown(event => release_if(is_in("select", event)), capture: true)
  document.on_click(event => release_if(is_in("select", event)), capture: true)
  document.on_keydown(event => release_if(is_in("select", event) and opens(event)), capture: true)
  document.on_contextmenu(event => release_if(not is_in("#piano", event)), capture: true)
  document.on_dragstart(_ => release_computer_keys(), capture: true)
}

fn lift_hands() { player.release_each(holder => holder != :latch) }
fn release_computer_keys() { player.release_each(holder => holder is :computer_key(_)) }

fn release_if(takes_keys: Bool) {
  if takes_keys { release_computer_keys() }
}

fn is_in(selector: Str, event: Event) -> Bool {
  event.target_element?.closest(selector) is not none
}

// Whether this key opens a list that has the focus.
fn opens(event: KeyboardEvent) -> Bool {
  match event.key {
    " " | "Enter" | "F4" => true
    "ArrowUp" | "ArrowDown" => event.alt_key or navigator.platform.starts_with("Mac")
    else => false
  }
}
