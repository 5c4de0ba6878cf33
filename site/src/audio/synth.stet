// The synthesizer, which lives on the audio thread and is played by messages.
import ./decimator { Decimator, oversamplings, stop_band }
import ./envelope { Envelope, Touch }
import ./patch { Patch }
import ./polyphony { note_to_drop }
import ./voice { Mix, Voice }

// The voices share this much oversampling between them, so that the audio thread keeps up.
const oversampling_budget = 32

// The height of one note's wave at full volume. The rest is left for chords.
pub const note_height = 0.3
const chord_height = 0.7

pub type Message = load(Patch) | press(hertz: F64, touch: Touch) | release(hertz: F64)

pub type Synth {
  sample_rate: F64,
  patch: Patch = Patch {},
  voices: List<Voice> = [],
  mix: Mix = Mix {},
  decimator: Decimator = Decimator(),
}

pub fn Synth.new(sample_rate: F64) -> Synth { Synth { sample_rate } }

pub fn Synth.receive(edit self, message: Message) {
  match message {
    :load(patch) => @load(patch)
    :press(hertz, touch) => @press(hertz, touch)
    :release(hertz) => {
      for edit voice in @voices {
        if voice.hertz == hertz { voice.envelope.release() }
      }
    }
  }
}

// The prediction is for bodies that all start in line, since their phases decide whether merged
// overtones add or cancel. So when a speed changes, each note hands over to a fresh voice.
fn Synth.load(edit self, patch: Patch) {
  var fresh = List<Voice>()
  for edit voice in @voices {
    if voice.is_leaving { continue }
    next = patch.following(voice.patch)
    if voice.patch.has_same_speeds(next) {
      voice.patch = next
    } else {
      voice.is_leaving = true
      fresh.push(Voice(voice.hertz, voice.envelope, patch))
    }
  }

  @voices.append(fresh)
  @patch = patch
}

fn Synth.press(edit self, hertz: F64, touch: Touch) {
  for edit voice in @voices {
    if voice.hertz == hertz { voice.is_leaving = true }
  }

  @make_room()
  @voices.push(Voice(hertz, Envelope(touch), @patch))
}

// A voice that's leaving is no longer counted as a note.
fn Synth.make_room(edit self) {
  staying = List.filled_by(@voices.size, at => at).filter(at => not @voices[at].is_leaving)
  dropped = note_to_drop(staying.map(at => @voices[at].envelope.is_released())) else return
  @voices[staying[dropped]].is_leaving = true
}

// Returns the least oversampling at which no overtone comes back down through the filter, or else
// the most that the budget allows.
fn Synth.oversampling(self) -> Int {
  var highest_hertz = 0.0
  for voice in @voices {
    highest_hertz = max(highest_hertz, voice.hertz * voice.patch.reach)
  }

  needed = highest_hertz / @sample_rate + stop_band
  oversamplings.first_where(it => F64(it) >= needed and @can_afford(it))
    else oversamplings.last_where(it => @can_afford(it))
    else oversamplings[0]
}

fn Synth.can_afford(self, oversampling: Int) -> Bool {
  oversampling * @voices.size <= oversampling_budget
}

pub fn Synth.fill(edit self, edit block: [F32]) {
  for edit voice in @voices { voice.advance(F64(block.size) / @sample_rate) }
  volume = min(note_height, chord_height / max(@voices.sum(voice => voice.loudness()), 1.0))

  oversampling = @oversampling()
  @mix.reset(block.size * oversampling)
  for edit voice in @voices {
    voice.render(edit @mix, @sample_rate * F64(oversampling), volume)
  }

  @voices.retain(voice => not voice.is_over())
  @decimator.reduce(@mix.planets, edit block)
}
