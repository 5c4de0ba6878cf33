// Shows what the pitch finder hears, and how far that is from the key.
import ../keys/player
import ../rules/notes
import ../workbench
import ./listener
import ./wording

const octaves_each_way = 3

fn across(octaves: F64) -> F64 {
  50.0 + 46.0 * (octaves / F64(octaves_each_way)).clamp(-1.0, 1.0)
}

pub view Tuner() {
  live note = player.sounding.first() else player.last_note
  live is_mixed = player.sounding.any(other => other != @note)
  live hertz = if listener.heard is :pitch(found) and not @is_mixed { some(found) } else { none }
  live is_cluster = workbench.instrument.tone is some(tone) and not tone.verdict.is_clear
  live key_hertz = notes.hertz(@note)

  <section class="panel tuner" aria-labelledby="tuner-title">
    <h2 id="tuner-title">"Pitch finder"</h2>
    <p class="reading">
      if @hertz is some(hertz) and @is_cluster {
        "It repeats at {hertz.to_fixed(1)} Hz, but isn't a clear note."
      } else if @hertz is some(hertz) {
        <strong>"{notes.name(notes.nearest(hertz).note)} "</strong>
        "{hertz.to_fixed(1)} Hz, {wording.distance_from_key(hertz / @key_hertz)}"
      } else if player.down.size > 1 {
        "That's a chord. Play one key at a time."
      } else if @is_mixed and listener.heard != :silence {
        "More than one note is still ringing."
      } else if listener.heard == :no_pitch {
        "No steady pitch in this sound."
      } else {
        "Play a key, and it listens to the real sound."
      }
    </p>
    <div class="scale" aria-hidden="true">
      for octave in -octaves_each_way..=octaves_each_way {
        <span class.home={octave == 0} style.left="{across(F64(octave))}%">
          if octave == 0 { "key" } else if octave < 0 { "−{-octave} oct" } else { "+{octave} oct" }
        </span>
      }
      if @hertz is some(hertz) {
        <div
          class="needle"
          class.unsure={@is_cluster}
          style.left="{across((hertz / @key_hertz).log2())}%"
        ></div>
      }
    </div>
  </section>
}
