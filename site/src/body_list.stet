// The list of bodies, with exact controls for all that can be dragged in the sky.
import icons { Icon }
import ./hotkeys
import ./rules/course { Course }
import ./rules/speed
import ./rules/system { Body, Orbit, Rank, widest_orbit }
import ./shape_editor { ShapeButton, ShapeEditor }
import ./slider { Slider }
import ./workbench

pub view BodyList() {
  <section class="panel bodies" aria-labelledby="bodies-title">
    <header>
      <h2 id="bodies-title">"Bodies · {workbench.system.bodies.size} of 6"</h2>
      <button
        class="ghost small"
        disabled={not workbench.system.can_add_planet()}
        on.click={workbench.add_planet()}
      >
        <Icon name={icons.plus}/>
        "Add a planet"
      </button>
    </header>
    <ul tabindex="-1">
      for at, body in workbench.system.bodies {
        <BodyRow body={body} course={workbench.courses[at]}/>
      }
    </ul>
    if workbench.system.bodies.size <= 4 {
      <p class="note">
        "Speeds are exact fractions. Step through them, or type your own, such as 7/5 or 1.41."
      </p>
    }
  </section>
}

view BodyRow(body: Body, course: Course) {
  var shows_shape = false
  live label = body.name.label

  <li
    class="body {body.rank.name}"
    class.hushed={workbench.system.is_hushed(body)}
    style.--tint={body.name.color}
  >
    <header>
      <h3>
        "{@label} "
        <small>
          if workbench.system.parent(body.name) is some(parent) {
            "wobbles {parent.name.label}"
          } else {
            "is a planet"
          }
        </small>
      </h3>
      if workbench.system.can_add_moon(body.name) {
        <button
          class="ghost small"
          aria-label="Add a moon to {@label}"
          on.click={workbench.add_moon(body.name)}
        >
          <Icon name={icons.plus}/>
          "Moon"
        </button>
      }
      <ShapeButton name={body.name} course={course} is_open={edit @shows_shape}/>
      <MuteButton body={body}/>
      <button
        class="ghost small icon"
        aria-label="Remove {@label}"
        disabled={not workbench.system.can_remove(body.name)}
        on.click={workbench.remove(body.name)}
      >
        <Icon name={icons.x}/>
      </button>
    </header>
    <div class="controls"><SpeedField body={body}/><OrbitSlider body={body}/></div>
    if @shows_shape {
      <ShapeEditor name={body.name} course={course}/>
    } else if course.is_limited() {
      <p class="limited">"Its fall is limited to keep the pitch."</p>
    }
  </li>
}

view MuteButton(body: Body) {
  <button
    class="ghost small icon mute"
    aria-label="Mute {body.name.label}"
    aria-pressed={body.is_muted}
    data-tip="Mute"
    on.click={workbench.set_muted(body.name, not body.is_muted)}
  >
    <Icon name={if body.is_muted { icons.volume_x } else { icons.volume_2 }}/>
  </button>
}

view SpeedField(body: Body) {
  // What's being typed, until it's accepted or the speed is changed some other way.
  var draft: Text? = none
  var is_refused = false

  fn forget_draft() {
    @draft = none
    @is_refused = false
  }

  task follow_speed {
    restart on body.speed, workbench.jumps

    forget_draft()
  }

  fn accept() {
    typed = speed.parse(@draft else return) else {
      @is_refused = true
      return
    }

    workbench.set_speed(body.name, typed)
    forget_draft()
  }

  fn step(count: Int) {
    from = speed.parse(@draft else "") else body.speed
    workbench.set_speed(body.name, speed.stepped(from, count))
    forget_draft()
  }

  // Left alone, the browser would undo or redo just the field's text.
  fn undo_or_redo(event: KeyEvent) {
    match hotkeys.shortcut_of(event) {
      some(:undo) => if @draft is none { workbench.jump(:undo) } else { forget_draft() }
      some(:redo) => if @draft is none { workbench.jump(:redo) }
      some(:help) | none => return
    }

    event.prevent_default()
  }

  <div class="stepper">
    <button class="ghost small icon" aria-label="Slow {body.name.label} down" on.click={step(-1)}>
      <Icon name={icons.chevron_left}/>
    </button>
    <input
      aria-label="{body.name.label}'s speed"
      aria-invalid={@is_refused}
      autocomplete="off"
      value={@draft else body.speed.written()}
      on.input={@draft = value}
      on.change={accept()}
      // There's no change if the same text has been typed again.
      on.blur={accept()}
      on.keydown.enter={accept()}
      on.keydown={undo_or_redo(event)}
      on.keydown.escape={forget_draft()}
      on.keydown.up.prevent={step(1)}
      on.keydown.down.prevent={step(-1)}
    />
    <button class="ghost small icon" aria-label="Speed {body.name.label} up" on.click={step(1)}>
      <Icon name={icons.chevron_right}/>
    </button>
  </div>
  if @is_refused {
    <p role="alert">
      "Try 3, 7/5 or 1.41. A speed is from 1/8 to 16, with a denominator of up to 100."
    </p>
  }
}

table orbit_meaning(rank: Rank) -> Str {
  :planet           => "loudness"
  :moon or :moonlet => "index"
}

view OrbitSlider(body: Body) {
  live amount = if body.rank == :planet {
    "{(100.0 * body.strength()).to_fixed(0)}%"
  } else {
    body.strength().to_fixed(1)
  }

  <Slider
    class="orbit"
    aria-label="{body.name.label}'s orbit"
    aria-valuetext="{orbit_meaning(body.rank)} {@amount}"
    min="0"
    max={widest_orbit}
    current={body.orbit}
    on.slide={if Orbit.of(value) is some(orbit) { workbench.slide_orbit(body.name, orbit) }}
  />
  <span class="amount">{@amount}<small>{orbit_meaning(body.rank)}</small></span>
}
