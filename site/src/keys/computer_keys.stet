// Plays the piano from the computer's keys.
import ./layout
import ./player

// Keys go by where they are and not by their letters, so that any layout has the same piano.
pub fn key_down(event: KeyEvent) {
  if event.ctrl or event.meta or event.alt { return }

  // A speed has no letters in it, so the piano can be played from its field.
  if event.in_text_field and "0123456789./".contains(event.key) { return }

  if layout.keys.first_where(key => key.code == event.code) is some(key) {
    if not event.repeat {
      player.press(:computer_key(event.code), player.lowest_note + key.step)
    }
  } else {
    match event.code {
      "KeyZ" | "KeyX" | "KeyQ" if event.repeat => {}
      "KeyZ" => player.shift(-1)
      "KeyX" => player.shift(1)
      "KeyQ" => player.toggle_latch()
      else => return
    }
  }

  event.prevent_default()
}

pub fn key_up(event: KeyEvent) { player.release(:computer_key(event.code)) }
