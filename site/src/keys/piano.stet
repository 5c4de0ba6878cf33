// The piano and the controls beside it.
import icons { Icon }
import ../audio/envelope { Touch }
import ../audio/speaker
import ../rules/notes
import ../workbench
import ./layout { Key }
import ./player
import ./touch_line

fn press_under(event: PointerEvent) {
  key = layout.key_at(event.x / event.width, event.y / event.height) else return
  player.press(:pointer(event.id), player.lowest_note + key.step)
}

// Enter or a screen reader clicks a key without ever holding it.
action play_briefly(note: Int) {
  restart if running

  // The last click's note ends here, so that the same one is struck anew.
  player.release(:button)
  player.press(:button, note)
  await sleep(600ms)
  player.release(:button)
}

pub view Piano() {
  <section class="keys" aria-label="Keyboard">
    <div class="side">
      <button class="latch" aria-pressed={player.is_latched} on.click={player.toggle_latch()}>
        <Icon name={if player.is_latched { icons.square } else { icons.play }}/>
        "Hold the note"
        <kbd aria-hidden="true">"Q"</kbd>
      </button>
      <div class="octaves">
        <OctaveButton octaves={-1} label="Octave down" letter="Z"/>
        <OctaveButton octaves={1} label="Octave up" letter="X"/>
      </div>
    </div>
    <div
      id="piano"
      on.pointerdown={if event.button == 0 { press_under(event) }}
      on.pointermove={if player.is_holding(:pointer(event.id)) { press_under(event) }}
      on.pointerup={player.release(:pointer(event.id))}
      on.pointercancel={player.release(:pointer(event.id))}
      on.contextmenu={event.prevent_default()}
    >
      for key in layout.keys { <PianoKey piano_key={key}/> }
    </div>
    <div class="side">
      <div class="segmented" role="group" aria-label="Touch">
        for touch in Touch.all {
          <button aria-pressed={workbench.touch == touch} on.click={workbench.set_touch(touch)}>
            {touch.label}
          </button>
        }
      </div>
      if speaker.has_failed {
        <p role="alert">
          "This browser won't make the sound. It needs Web Audio and an https address."
        </p>
      } else {
        <p>{touch_line.text}</p>
      }
    </div>
  </section>
}

view OctaveButton(octaves: Int, label: Str, letter: Str) {
  <button class="small" disabled={not player.can_shift(octaves)} on.click={player.shift(octaves)}>
    {label}
    <kbd aria-hidden="true">{letter}</kbd>
  </button>
}

view PianoKey(piano_key: Key) {
  live note = player.lowest_note + piano_key.step

  <button
    class="plain key"
    class.black={piano_key.is_black()}
    class.down={player.down.has(@note)}
    style.left="{100.0 * piano_key.left}%"
    style.width="{100.0 * piano_key.width}%"
    style.height="{if piano_key.is_black() { 100.0 * layout.black_length } else { 100.0 }}%"
    aria-label={notes.name(@note)}
    on.click={if event.click_count == 0 { play_briefly(@note) }}
  >
    <b>{piano_key.letter}</b>
    if not piano_key.is_black() { <small>{notes.name(@note)}</small> }
  </button>
}
