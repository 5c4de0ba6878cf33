// Says whether the tone is a clear note or a cluster, and why, and what's done about its tuning.
import ../sky/point { svg_points }
import ../workbench
import ./coil
import ./wording

pub view VerdictCard() {
  live is_clear = workbench.instrument.tone?.verdict.is_clear else false

  <section class="panel verdict" class.clear={@is_clear} aria-label="Verdict">
    if workbench.instrument.tone is some(tone) {
      <header>
        <svg viewBox="-100 -100 200 200" role="img" aria-label="The wave, wound round a ring">
          <polyline class="coil" points={svg_points(coil.wind(tone, workbench.instrument.tuning))}/>
        </svg>
        <div>
          <p class="name" role="status">
            if @is_clear { "A clear note" } else { "A bell-like cluster" }
          </p>
          <small>
            "The wave makes one lap for each cycle of the key. In tune, it retraces one line."
          </small>
        </div>
      </header>
      <p class="why">"{wording.working(workbench.system, tone)} {wording.reason(tone)}"</p>
    } else {
      <p class="name" role="status">"Silence"</p>
      <p class="why">
        if workbench.system.is_silenced_by_muting() {
          {wording.muted_silence}
        } else {
          "Only planets are heard. Pull one away from the sun to give it a voice."
        }
      </p>
    }
    <footer>
      <label>
        <input
          type="checkbox"
          role="switch"
          checked={workbench.may_retune}
          on.change={workbench.allow_retuning(checked)}
        />
        "Retune clear notes to the keys"
      </label>
      if workbench.instrument.tone is some(tone) {
        <p class="retuning">{wording.retuning(tone, workbench.instrument.tuning)}</p>
      }
    </footer>
  </section>
}
