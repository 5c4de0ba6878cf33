// A slider for part of the sound. Each slide is one step for Undo.
import browser
import ./workbench

pub view Slider(current: Int, on.slide: Int, ...input) {
  // What `workbench.jumps` was when the pointer that's on it came down.
  var pressed_at: Int? = none

  live is_ended = @pressed_at is some(jumps) and jumps != workbench.jumps

  // The browser goes on moving the thumb after a jump has ended the slide.
  fn put_back(moved: EventHandle) {
    field = browser.event_of(moved)?.target_element?.as<HTMLInputElement>() else return
    field.value = "{current}"
  }

  <input
    type="range"
    ...
    value={current}
    on.pointerdown={if event.button == 0 { @pressed_at = workbench.jumps }}
    on.input={if @is_ended { put_back(event.handle) } else { on.slide(value) }}
    on.change={workbench.finish_edit()}
    on.pointerup={@pressed_at = none}
    on.pointercancel={
      @pressed_at = none
      workbench.finish_edit()
    }
  />
}
