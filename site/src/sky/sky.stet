// The picture of the system, with its bodies going round.
import browser
import random
import ../keys/player
import ../workbench
import ./grip { Grip }
import ./labels { globe_radius }
import ./orrery { Orrery, Place, horizon }
import ./point { Point, svg_points }

var model = Orrery(workbench.system)
var is_paused = Window.matches_media("(prefers-reduced-motion: reduce)")
var hover: Point? = none

// One pointer drags at a time, which leaves the other fingers free for the keys.
data Drag { pointer_id: Int, grip: Grip }
var drag: Drag? = none

live places = @model.places(workbench.system)
live label_middles = labels.arrange(@places)

// The sky stands still while a body is held or pointed at, so that it's easy to catch.
live active = if @drag is some(drag) {
  @places.first_where(place => place.body.name == drag.grip.name())
} else if @hover is some(pointer) {
  grip.target(@places, pointer)
} else {
  none
}

task revolve {
  var last_frame = await Window.next_frame()
  loop {
    now = await Window.next_frame()

    // A hidden tab gets no frames, so a long gap counts as a short one.
    seconds = min(now - last_frame, 100.0) / 1000.0
    last_frame = now
    if @active is not none { continue }
    if not @is_paused { @model.turn(workbench.system, seconds) }
    @model.ease_zoom(workbench.system, seconds)
  }
}

// The drawing is a square in the middle of its element.
fn sky_point(event: PointerEvent) -> Point {
  scale = 2.0 * horizon / min(event.width, event.height)
  Point { x: (event.x - event.width / 2.0) * scale, y: (event.y - event.height / 2.0) * scale }
}

fn take_hold(event: PointerEvent) {
  if @drag is not none or event.button != 0 { return }
  place = grip.target(@places, sky_point(event)) else return

  // Leaving a speed's field accepts what's been typed. A mouse would do that, but not a finger.
  document.active_element?.blur()
  @drag = Drag { pointer_id: event.id, grip: Grip(place, sky_point(event)) }
  follow(event)
}

fn follow(event: PointerEvent) {
  if not event.touch { @hover = sky_point(event) }
  place = @active else return
  if edit @drag is some(drag) and drag.pointer_id == event.id {
    drag.grip = drag.grip.resumed(place.body)
    drag.grip.move(sky_point(event))
    name = drag.grip.name()
    @model.angles[Int(name)] = drag.grip.angle
    workbench.slide_speed(name, drag.grip.speed())
    workbench.slide_orbit(name, drag.grip.orbit())
  }
}

fn let_go(event: PointerEvent) {
  if @drag?.pointer_id != event.id { return }
  @drag = none
  workbench.finish_edit()
}

task let_go_at_jump {
  restart on workbench.jumps

  @drag = none
}

// Or the drag would pass to the next body that's given its name.
task let_go_of_removed_body {
  run while @drag is not none and @active is none

  @drag = none
}

pub view Sky() {
  <section class="sky">
    <svg
      id="sky"
      viewBox="{-horizon} {-horizon} {2.0 * horizon} {2.0 * horizon}"
      role="img"
      aria-label="The planets and moons in their orbits"
      class.can-grab={@active is not none}
      class.grabbing={@drag is not none}
      on.pointerdown={take_hold(event)}
      on.pointermove={follow(event)}
      on.pointerup={let_go(event)}
      on.pointercancel={let_go(event)}
      on.pointerleave={@hover = none}
    >
      <Backdrop/>
      for i, trail in @model.trails(workbench.system) key i {
        body = @places[i].body
        <polygon
          class="trail"
          class.hushed={workbench.system.is_hushed(body)}
          points={svg_points(trail)}
          fill={body.name.color}
        />
      }
      for i, place in @places key place.body.name {
        <Orbiter place={place} label={@label_middles[i]}/>
      }
      if @drag is some(drag) and @active is some(place) {
        <Dial held={drag.grip.resumed(place.body)} place={place}/>
      }
    </svg>
    <p class="hint">
      if @active is some(place) {
        effect = if place.body.rank == :planet { "louder" } else { "brighter" }
        "Pull {place.body.name.label} out for a {effect} tone. Wind it clockwise to go faster."
      } else {
        "Drag a body outward for a wider orbit, or round for speed."
      }
    </p>
    <button class="ghost small pause" on.click={@is_paused = not @is_paused}>
      if @is_paused { "Resume motion" } else { "Pause motion" }
    </button>
  </section>
}

view Orbiter(place: Place, label: Point) {
  live body = place.body
  live at = place.position()
  live size = globe_radius(@body.rank)

  <g
    class="orbiter {@body.name.name} {@body.rank.name}"
    class.active={@active?.body.name == @body.name}
    class.silent={not workbench.system.is_sounding(@body)}
    style.color={@body.name.color}
  >
    <circle class="ring" cx={place.center.x} cy={place.center.y} r={place.radius}/>
    <circle class="halo" cx={@at.x} cy={@at.y} r={@size + 5.0}/>
    <circle class="globe" cx={@at.x} cy={@at.y} r={@size}/>
    <circle
      r={@size}
      fill="url(#daylight)"
      transform="translate({@at.x} {@at.y}) rotate({@at.angle_to(Point {}).to_degrees()})"
    />
    <text x={label.x} y={label.y + 4.5}>{labels.text(@body)}</text>
  </g>
}

view Dial(held: Grip, place: Place) {
  live radius = max(place.radius, 44.0)

  <g class="dial" style.color={place.body.name.color}>
    for mark in held.marks() {
      tick = place.center.toward(mark.angle, place.radius)
      label = place.center.toward(mark.angle, @radius + 32.0)
      <circle cx={tick.x} cy={tick.y} r="1.8"/>
      <text x={label.x} y={label.y + 4.0} class.chosen={mark.speed == held.speed()}>
        {mark.speed.written()}
      </text>
    }
  </g>
}

const stars = scatter_stars()

fn scatter_stars() -> List<Point> {
  var dice = random.new(7)
  List.filled_by(150, _ => Point {
    x: dice.float() * 1100.0 - 550.0,
    y: dice.float() * 480.0 - 240.0,
  })
}

view Backdrop() {
  <defs>
    <radialGradient id="sunlight">
      <stop offset="0.14" stop-color="#fffbe9"/>
      <stop offset="0.25" stop-color="#ffd98a"/>
      <stop offset="0.3" stop-color="#ffb057" stop-opacity="0.35"/>
      <stop offset="1" stop-color="#ffb057" stop-opacity="0"/>
    </radialGradient>
    <radialGradient id="daylight" cx="0.85" r="0.9">
      <stop offset="0" stop-color="#fff" stop-opacity="0.6"/>
      <stop offset="0.45" stop-color="#fff" stop-opacity="0"/>
      <stop offset="1" stop-color="#070918" stop-opacity="0.7"/>
    </radialGradient>
  </defs>
  for i, star in stars key i {
    <circle class="star" cx={star.x} cy={star.y} r={0.3 + 0.17 * F64(i % 5)}/>
  }
  <circle class="sun" class.singing={not player.down.is_empty()} r="72" fill="url(#sunlight)"/>
}
