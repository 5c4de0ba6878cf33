// The picture of the system, with its bodies going round.
import random
import ../rules/system { Rank }
import ../workbench
import ./orrery { Orrery, Place, horizon }
import ./point { Point, svg_points }

var model = Orrery(workbench.system)
var is_paused = Window.matches_media("(prefers-reduced-motion: reduce)")

task revolve {
  var last_frame = await Window.next_frame()
  loop {
    now = await Window.next_frame()

    // A hidden tab gets no frames, so a long gap counts as a short one.
    seconds = min(now - last_frame, 100.0) / 1000.0
    last_frame = now
    if not @is_paused { @model.turn(workbench.system, seconds) }
    @model.ease_zoom(workbench.system, seconds)
  }
}

pub view Sky() {
  live places = @model.places(workbench.system)

  <section class="sky">
    <svg
      id="sky"
      viewBox="{-horizon} {-horizon} {2.0 * horizon} {2.0 * horizon}"
      role="img"
      aria-label="The planets and moons in their orbits"
    >
      <Backdrop/>
      for i, trail in @model.trails(workbench.system) key i {
        <polygon class="trail" points={svg_points(trail)} fill={@places[i].body.name.color}/>
      }
      for place in @places key place.body.name { <Orbiter place={place}/> }
    </svg>
    <button class="ghost small pause" on.click={@is_paused = not @is_paused}>
      if @is_paused { "Resume motion" } else { "Pause motion" }
    </button>
  </section>
}

table globe_radius(rank: Rank) -> F64 {
  :planet  => 14.0
  :moon    => 9.5
  :moonlet => 6.5
}

view Orbiter(place: Place) {
  live body = place.body
  live at = place.position()
  live size = globe_radius(@body.rank)

  <g
    class="orbiter {@body.name.name}"
    class.silent={not workbench.system.is_sounding(@body)}
    style.color={@body.name.color}
  >
    <circle class="ring" cx={place.center.x} cy={place.center.y} r={place.radius}/>
    <circle class="halo" cx={@at.x} cy={@at.y} r={@size + 5.0}/>
    <circle class="globe" cx={@at.x} cy={@at.y} r={@size}/>
    <circle
      r={@size}
      fill="url(#daylight)"
      transform="translate({@at.x} {@at.y}) rotate({@at.angle_to(Point {}).to_degrees()})"
    />
    <text x={@at.x} y={@at.y - @size - 9.0}>"×{@body.speed.written()}"</text>
  </g>
}

const stars = scatter_stars()

fn scatter_stars() -> List<Point> {
  var dice = random.new(7)
  List.filled_by(150, _ => Point {
    x: dice.float() * 1100.0 - 550.0,
    y: dice.float() * 480.0 - 240.0,
  })
}

view Backdrop() {
  <defs>
    <radialGradient id="sunlight">
      <stop offset="0.14" stop-color="#fffbe9"/>
      <stop offset="0.25" stop-color="#ffd98a"/>
      <stop offset="0.3" stop-color="#ffb057" stop-opacity="0.35"/>
      <stop offset="1" stop-color="#ffb057" stop-opacity="0"/>
    </radialGradient>
    <radialGradient id="daylight" cx="0.85" r="0.9">
      <stop offset="0" stop-color="#fff" stop-opacity="0.6"/>
      <stop offset="0.45" stop-color="#fff" stop-opacity="0"/>
      <stop offset="1" stop-color="#070918" stop-opacity="0.7"/>
    </radialGradient>
  </defs>
  for i, star in stars key i {
    <circle class="star" cx={star.x} cy={star.y} r={0.3 + 0.17 * F64(i % 5)}/>
  }
  <circle class="sun" r="72" fill="url(#sunlight)"/>
}
