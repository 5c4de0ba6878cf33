// The predicted overtones, fanned out below the sky.
import widgets/tabs
import ../pitch/listener
import ../pitch/wording
import ../rules/notes
import ../sky/point { svg_points }
import ../workbench
import ./chart { Chart, Origin, Overtone, height, share, zero_at }
import ./overtone_table { OvertoneTable }
import ./views { ViewPicker }

const arcs_shown = 10

// The scale of height, in percentages of full loudness. Each is 20 decibels above the next.
const scale_levels: List<F64> = [100.0, 10.0, 1.0, 0.1]

live key_hertz = notes.hertz(views.note)

// How long after the strike the chart is for. It's none for full orbits.
live age = views.envelope?.age

// The chart of full orbits sets the axis, whichever chart is shown.
live full_chart = Chart(workbench.instrument, @key_hertz)

live shown_chart = if views.envelope is some(envelope) {
  Chart.frozen(workbench.instrument, @key_hertz, envelope)
} else {
  @full_chart
}

live full_bars = @full_chart.bars_to_draw()
live shown_bars = if views.envelope is none { @full_bars } else { @shown_chart.bars_to_draw() }

live is_crowded = @full_bars.size > 90

// Moving hundreds of elements would make the keys late, so a crowd that's followed is a few paths.
live is_sketched = @is_crowded and views.chosen == :follow and views.keeps_full_bars

// The shown bars that each have an element of their own.
live separate_bars = if @is_sketched {
  @shown_bars.filter(overtone => is_pointed(overtone))
} else {
  @shown_bars
}

var pointer_x: F64? = none
live pointed = if @pointer_x is some(x) { @shown_chart.nearest(@shown_bars, x) } else { none }

fn track_pointer(event: PointerEvent) { @pointer_x = 100.0 * event.x / event.width }
fn is_pointed(overtone: Overtone) -> Bool { @pointed?.bar.harmonic == overtone.bar.harmonic }

pub view Spectrum() {
  var shows_table = false

  <section class="panel spectrum" aria-labelledby="spectrum-title">
    <header>
      <h2 id="spectrum-title">{chart.title("Predicted for {notes.name(views.note)}", @age)}</h2>
      <ViewPicker/>
      <button class="small" on.click={@shows_table = true}>"List them"</button>
    </header>
    <tabs.Panel id="views" class="shown">
      <div class="caption">
        <p class="readout">
          if @pointed is some(overtone) {
            {@shown_chart.describe(overtone)}
          } else if workbench.system.is_silenced_by_muting() {
            {wording.muted_silence}
          } else {
            {@shown_chart.summary()}
          }
        </p>
        <ul class="legend">
          for origin in Origin.all { <li class={origin.name}>{origin.label}</li> }
          if views.keeps_full_bars { <li class="full">"Full bars"</li> }
          <li class="heard">"Heard now"</li>
        </ul>
      </div>
      <div class="graph"><Scale/><Plot/></div>
    </tabs.Panel>
  </section>
  if @shows_table {
    <OvertoneTable listed={@shown_chart} age={@age} on.close={@shows_table = false}/>
  }
}

view Scale() {
  <div class="heights" aria-hidden="true">
    for i, level in scale_levels key i {
      <span style.bottom="{height(level / 100.0)}%">"{level}%"</span>
    }
  </div>
}

view Plot() {
  <div
    id="chart"
    role="img"
    aria-label="A bar for each predicted overtone"
    on.pointerdown={track_pointer(event)}
    on.pointermove={track_pointer(event)}
    on.pointerleave={@pointer_x = none}
  >
    <div class="plot" class.crowded={@is_crowded}>
      <Axis/>
      <Glow/>
      if @is_sketched { <Sketch/> } else if views.keeps_full_bars { <FullBars/> }
      <Folds/>
      for i, overtone in @separate_bars key i {
        <div
          class="bar {overtone.origin().name}"
          class.pointed={is_pointed(overtone)}
          style.left="{@shown_chart.x(overtone.ratio)}%"
          style.height="{height(share(overtone.bar.amplitude()))}%"
        ></div>
      }
      <Planets/>
    </div>
  </div>
}

// The bars of full orbits stay as outlines behind those of a moment, to show what has gone.
view FullBars() {
  for i, overtone in @full_bars key i {
    <div
      class="outline"
      style.left="{@full_chart.x(overtone.ratio)}%"
      style.height="{height(share(overtone.bar.amplitude()))}%"
    ></div>
  }
}

view Sketch() {
  <svg class="sketch" viewBox="0 0 100 100" preserveAspectRatio="none">
    <path
      class="full"
      d={@full_chart.strokes(@full_bars.map(it => (it.ratio, it.bar.amplitude())))}
    />
    <path
      class="ghosts folded"
      d={@full_chart.strokes(
        @shown_bars.filter(it => it.origin() != :direct).map(it => (-it.ratio, it.bar.folded))
      )}
    />
    for origin in Origin.all {
      <path
        class={origin.name}
        d={@full_chart.strokes(
          @shown_bars.filter(it => it.origin() == origin).map(it => (it.ratio, it.bar.amplitude()))
        )}
      />
    }
  </svg>
}

view Axis() {
  <div class="below-zero" style.width="{zero_at}%">"below zero"</div>
  for i, level in scale_levels key i {
    <div class="level" style.bottom="{height(level / 100.0)}%"></div>
  }
  for i, ratio in @full_chart.ticks() key i {
    <div class="tick" style.left="{@full_chart.x(F64(ratio))}%">
      <span>
        if ratio > 0 {
          "×{ratio} "
          <small>"{(F64(ratio) * @key_hertz).to_fixed(0)} Hz"</small>
        } else if ratio < 0 {
          "−{-ratio}"
        } else {
          "0"
        }
      </span>
    </div>
  }
}

// What the speaker is really playing glows behind the bars, so that the two can be compared.
view Glow() {
  if listener.levels is some(levels) {
    <svg class="measured" viewBox="0 0 100 100" preserveAspectRatio="none">
      <polygon points={svg_points(@full_chart.glow(levels.hertz_per_bin, levels.amplitudes))}/>
    </svg>
  }
}

// Each folded overtone leaves a ghost where it fell, and the strongest have an arc to their bar.
view Folds() {
  live folded = @separate_bars
    .filter(overtone => overtone.origin() != :direct and @shown_chart.x(-overtone.ratio) > 0.0)
    .sorted_by(overtone => -overtone.bar.folded.abs())

  for rank, overtone in @folded key rank {
    left = @shown_chart.x(-overtone.ratio)
    <div
      class="fallen"
      class.pointed={is_pointed(overtone)}
      style.left="{left}%"
      style.height="{height(share(overtone.bar.folded))}%"
    ></div>
    if rank < arcs_shown or is_pointed(overtone) {
      <div
        class="arc"
        class.pointed={is_pointed(overtone)}
        style.left="{left}%"
        style.width="{2.0 * (zero_at - left)}%"
        style.height="{10.0 + 3.6 * (zero_at - left)}%"
      ></div>
    }
  }
}

// A dot marks each planet's own frequency, which its overtones fan out from.
view Planets() {
  for planet in workbench.system.planets() if workbench.system.is_sounding(planet) {
    <div
      class="carrier"
      style.left="{@full_chart.x(workbench.instrument.tuned(planet.speed).to_float())}%"
      style.background-color={planet.name.color}
    ></div>
  }
}
