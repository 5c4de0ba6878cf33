// A short explanation of the page, and of its terms.
import widgets/dialog { Dialog }

pub view Help(children: view(), on.close) {
  <Dialog class="reference" aria-label="How it works" on.close={on.close()}>
    <header><h2>"How it works"</h2><button on.click={on.close()}>"Close"</button></header>
    <p>
      <strong>"Planets are heard. "</strong>
      "Each is a sine wave, which a synthesizer calls a carrier. Its speed is its frequency, as a "
      "multiple of the key's, and its orbit is its loudness."
    </p>
    <p>
      <strong>"Moons wobble what they orbit. "</strong>
      "A moon is a modulator. Its speed sets the spacing of the overtones, and its orbit, the "
      "modulation index, sets how far they spread. A planet can carry three, counting moons of moons."
    </p>
    <p>
      <strong>"Overtones fold and merge. "</strong>
      "One that falls below zero comes back above it, upside down. Those that land together make one "
      "bar, and may add up or cancel. The bars are drawn in decibels, down to a thousandth of full "
      "loudness."
    </p>
    <p>
      <strong>"Speeds share a fundamental. "</strong>
      "That's the largest fraction that goes into them all. If it's within three octaves of the "
      "slowest planet, and strong overtones point to it, the tone is a clear note, and is retuned to "
      "put that fundamental on the key. Otherwise it's a cluster, like a bell, and is left alone. "
      "An overtone is strong if it's at least an eighth of the tallest bar, going by the percentages "
      "in the list."
    </p>
    <p>
      <strong>"A wide orbit keeps its tuning. "</strong>
      "As a moon is pulled far out, its overtones fade and return in turn. So the verdict counts "
      "every moon's index as 1.5 at most, and that goes for moons of moons too. The sound, the bars "
      "and the wave use the real indexes. A planet's loudness, or an index under 1.5, can still "
      "change the verdict."
    </p>
    <p>
      <strong>"Each body has a shape. "</strong>
      "Press the small curve in its row. From the strike, its orbit grows over the rise, and then "
      "sinks toward the rest, halving the gap every half-life. The verdict goes by full orbits. To "
      "keep a clear note's pitch, some falls are limited: an index that carries the pitch stops at "
      "1.5, and a faster planet can't outlast the slowest. If the slowest isn't the fundamental, "
      "all the planets fall as it does."
    </p>
    <p>
      <strong>"Mute a body to hear what it adds. "</strong>
      "Hold a note, and press the Mute button, the speaker in its row. Whatever it carries goes "
      "quiet too, and all of them keep their settings. The verdict and the tuning go by what's left, "
      "so switch off retuning to keep the other bodies just where they were."
    </p>
    <p>
      <strong>"Watch a note change. "</strong>
      "Full orbits charts every body at its full size. Moment freezes a held note at any time up to "
      "4 seconds, and Follow tracks the newest note as you play. The full bars stay as outlines."
    </p>
    <p>
      <strong>"Use both hands. "</strong>
      "The row from A to ; plays the white keys, and the row above plays the black ones. Z and X "
      "change the octave, and Q holds the note. A body can be dragged by its ring too."
    </p>
    children()
  </Dialog>
}
