// Orbits Within Orbits, an FM synthesizer whose oscillators are planets and moons.
import ./audio/speaker { Speaker, WebAudio }
import ./body_list { BodyList }
import ./keys/computer_keys
import ./keys/lost_key_ups
import ./keys/piano { Piano }
import ./pitch/tuner { Tuner }
import ./pitch/verdict_card { VerdictCard }
import ./rules/instrument { Instrument }
import ./sky/sky { Sky }
import ./spectrum/spectrum { Spectrum }
import ./taps
import ./toolbar { Toolbar }
import ./tour { Tour }
import ./workbench

with Speaker = WebAudio {}

// Only the workbench makes an instrument. That the keys and the chart both use it is tested.
claim never uses Instrument.new except [workbench.instrument_for]

view Page() {
  <main
    class="dark"
    on.keydown={
      toolbar.key_down(event)
      lost_key_ups.key_down(event)
      computer_keys.key_down(event)
    }
    on.keyup={computer_keys.key_up(event)}
  >
    <header class="top"><h1>"Orbits Within Orbits"</h1><Tour/><Toolbar/></header>
    <BodyList/>
    <Sky/>
    <div class="pitch"><VerdictCard/><Tuner/></div>
    <Spectrum/>
    <Piano/>
  </main>
}
