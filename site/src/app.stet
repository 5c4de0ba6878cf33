// Orbits Within Orbits, an FM synthesizer whose oscillators are planets and moons.
import ./body_list { BodyList }
import ./sky/sky { Sky }

view Page() {
  <main class="dark">
    <h1>"Orbits Within Orbits"</h1>
    <Sky/>
    <BodyList/>
  </main>
}
