// Which bars the chart shows. That isn't an edit, so neither Undo nor the address knows of it.
import widgets/tabs { Tabs }
import ../audio/envelope { Envelope }
import ../audio/speaker { Speaker }
import ../keys/player
import ../rules/instrument { Instrument }
import ../rules/shape { seconds }
import ../rules/sidebands
import ../workbench

pub table View | label: Str {
  full         | "Full orbits"
  moment       | "Moment"
  follow       | "Follow"
}

// The slider's times are in hundredths of a second.
const last_moment = 400

// A key has to wait while a moment is predicted, and this many sidebands take about 5 ms.
const most_sidebands = 10_000

pub var chosen = View.full
var moment = 10

pub live is_too_tangled = @chosen == :follow and not can_follow(workbench.instrument)
live followed = if @chosen == :follow and not @is_too_tangled { player.newest } else { none }

// The key that's charted, and how far its note has got. With no envelope, the orbits are full.
pub live note = @followed?.note else player.last_note

pub live envelope: Envelope? = match @chosen {
  :full => none
  :moment => Envelope.held_for(workbench.touch, seconds(@moment))
  :follow => @followed?.envelope
}

// Whether the bars of full orbits stay behind those that are shown.
pub live keeps_full_bars = @chosen != :full and not @is_too_tangled

fn can_follow(played: Instrument) -> Bool {
  tone = played.tone else return true

  // Each bar has a sideband, and the bars are quicker to count.
  tone.bars.size <= most_sidebands
    and sidebands.predict(played.system, tone.fundamental).size <= most_sidebands
}

fn choose(choice: View) {
  @chosen = choice

  // The sound takes a while to start, and the chart would run ahead of the first note.
  if choice == :follow { Speaker.prepare() }
}

pub view ViewPicker() {
  <Tabs
    id="views"
    class="views"
    aria-label="View"
    items={View.all}
    selected={@chosen}
    on.select={choose(value)}
  >
    view label(choice) { {choice.label} }
  </Tabs>
  if @chosen == :moment {
    <input
      type="range"
      aria-label="Time since the strike"
      aria-valuetext="{seconds(@moment).to_fixed(2)} seconds"
      min="0"
      max={last_moment}
      value={edit @moment}
    />
  }
  <p role="status">
    if @is_too_tangled {
      "This system is too tangled to follow without making the keys late, so these are full orbits."
    }
  </p>
}
