// Which bars the chart shows. That isn't an edit, so neither Undo nor the address knows of it.
import widgets/tabs { Tabs }
import ../audio/envelope { Envelope }
import ../keys/player
import ../rules/shape { seconds }
import ../workbench

pub table View | label: Str {
  full         | "Full orbits"
  moment       | "Moment"
}

// The slider's times are in hundredths of a second.
const last_moment = 400

pub var chosen = View.full
var moment = 10

// The key that's charted, and how far its note has got. With no envelope, the orbits are full.
pub live note = player.last_note

pub live envelope: Envelope? = match @chosen {
  :full => none
  :moment => Envelope.held_for(workbench.touch, seconds(@moment))
}

pub view ViewPicker() {
  <Tabs
    id="views"
    class="views"
    aria-label="View"
    items={View.all}
    selected={@chosen}
    on.select={@chosen = value}
  >
    view label(choice) { {choice.label} }
  </Tabs>
  if @chosen == :moment {
    <input
      type="range"
      aria-label="Time since the strike"
      aria-valuetext="{seconds(@moment).to_fixed(2)} seconds"
      min="0"
      max={last_moment}
      value={edit @moment}
    />
  }
}
