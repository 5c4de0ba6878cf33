// Compares a note's samples with README.md's rules, which are written out plainly here. They use
// nothing from envelope.stet, shape.stet or course.stet, so that a slip can't be on both sides.
import ../rules/instrument { Instrument }
import ../rules/system { Body, System }
import ../rules/tone { analyze }
import ../rules/wave
import ./envelope { Touch }
import ./patch { Patch }
import ./recording { block, delay, playing, record, sample_rate }
import ./synth { note_height }

// A note's sound, as a share of full loudness. Its key came up after `held` seconds.
data Note { played: Instrument, touch: Touch, hertz: F64, held: F64, sound: List<F64> }

fn play_and_release(played: Instrument, touch: Touch, seconds: F64, tail: F64) -> Note {
  // It's played low enough for the filter to pass all of it.
  hertz = min(200.0, 12_000.0 / Patch(played).reach)
  var synth = playing(played, hertz, touch)
  var sound = record(edit synth, seconds)
  held = F64(sound.size) / sample_rate
  synth.receive(:release(hertz))
  sound += record(edit synth, tail)
  Note { played, touch, hertz, held, sound: sound.map(sample => sample / note_height) }
}

// Returns what the touch should have left of the note, once its attack is over.
fn Note.level(self, time: F64) -> F64 {
  (decay, release) = match @touch {
    :steady => (0.0, 25.0)
    :blown => (0.0, 14.0)
    :struck => (0.9, 2.2)
  }

  (-decay * (min(time, @held) - block) - release * max(time - @held, 0.0)).exp()
}

fn Note.turns(self, time: F64) -> F64 { time * @hertz * @played.tuning.to_float() }

pub fn leans_on_moons(system: System) -> Bool {
  var bare = copy system
  for body in system.bodies {
    if body.rank != :planet { bare.set_orbit(body.name, 0) }
  }

  (some(whole), some(planets)) = (analyze(system), analyze(bare)) else panic("it sounds")
  whole.verdict.is_clear
    and not (planets.verdict.is_clear and planets.fundamental == whole.fundamental)
}

// This is for a note with default shapes, in which no index should fade below `lowest_index`.
pub fn expect_fade(played: Instrument, touch: Touch, lowest_index: F64) {
  note = play_and_release(played, touch, 0.3, if touch == :struck { 0.5 } else { 0.1 })
  for i in 6000..note.sound.size by 37 {
    time = F64(i) / sample_rate - delay
    level = note.level(time)
    height = wave.height_with(played.system, note.turns(time), index => {
      if index <= lowest_index { index } else { max(index * level, lowest_index) }
    })

    expect note.sound[i].is_near(level * height, 0.01)
  }
}

// The rules for shapes, and for the limits on their falls.
data Model { played: Instrument, touch: Touch, is_leaning: Bool }

fn own_fall(body: Body, time: F64) -> F64 {
  (rise, rest) = (F64(body.shape.rise) / 100.0, F64(body.shape.rest) / 100.0)
  if time < rise { return 1.0 }
  rest + (1.0 - rest) * 0.5.pow((time - rise) * 100.0 / F64(body.shape.half_life))
}

fn Model.planet_fall(self, planet: Body, time: F64) -> F64 {
  tone = @played.tone else panic("it sounds")
  if not tone.verdict.is_clear { return own_fall(planet, time) }
  root = @played.system.bodies
    .filter(
      body => body.rank == :planet and not body.is_muted and body.speed == tone.slowest_planet
    )
    .sorted_by(body => -body.orbit)[0]
  if root.speed != tone.fundamental { return own_fall(root, time) }
  if planet.speed == root.speed { return own_fall(planet, time) }
  min(own_fall(planet, time), own_fall(root, time))
}

// Returns a planet's loudness or a moon's index, when the touch has reached `level`.
fn Model.size(self, body: Body, time: F64, level: F64) -> F64 {
  risen = if body.shape.rise == 0 { 1.0 } else { min(100.0 * time / F64(body.shape.rise), 1.0) }
  if body.rank == :planet {
    return F64(body.orbit) / 50.0 * risen * @planet_fall(body, time) * level
  }

  index = F64(body.orbit) / 10.0
  (fallen, floor) = (index * own_fall(body, time), if @is_leaning { min(index, 1.5) } else { 0.0 })
  risen * if @touch == :struck { max(fallen * level, floor) } else { max(fallen, floor) * level }
}

// This is for a note with any shapes, whose key is down for `seconds`.
pub fn expect_plain_formula(played: Instrument, touch: Touch, seconds: F64) {
  model = Model { played, touch, is_leaning: leans_on_moons(played.system) }
  note = play_and_release(played, touch, seconds, 0.2)

  // A shape is exact at the end of each block, and runs straight between them.
  for blocks in 45..note.sound.size / 128 {
    time = F64(blocks) * block
    level = note.level(time)
    height = wave.height_at(played.system, note.turns(time), body => model.size(body, time, level))
    at = ((time + delay) * sample_rate).round().to_int_clamped()
    expect note.sound[at].is_near(height, 0.01)
  }
}
