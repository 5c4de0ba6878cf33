// Listens to bodies that rise and fall.
import random
import ../rules/instrument { Instrument }
import ../rules/random_system
import ../rules/system { Body }
import ../rules/wave
import ./envelope { Touch }
import ./fading { leans_on_moons }
import ./patch { Patch }
import ./recording { block, delay, load, playing, record, sample_rate, with_retuning }
import ./synth { Synth, note_height }

// Plays two notes through a change of size, a change of speed and a release. Returns a sum that
// depends on every sample.
fn fingerprint(touch: Touch) -> F64 {
  var synth = Synth(sample_rate), sound = List<F64>()
  for message in [
    load(with_retuning("azure-planet-3-45_rose-moon-2-20_jade-planet-4-30")),
    :press(220.0, touch),
    load(with_retuning("azure-planet-3-40_rose-moon-2-35_jade-planet-4-0")),
    :press(330.0, touch),
    load(with_retuning("azure-planet-1-45_rose-moon-7/5-22_jade-moonlet-3-8")),
    :release(220.0),
  ] {
    synth.receive(message)
    sound += record(edit synth, 0.2)
  }

  var total = 0.0
  for i, sample in sound { total += sample * F64(i * i % 1009 - 504) }
  total
}

test "with default shapes, the samples are those from before there were shapes" {
  expect Touch.all.map(touch => fingerprint(touch).to_fixed(3))
    == ["-8028.515", "-9776.136", "-15796.468"]
}

// The rules for shapes, written plainly. They use nothing from shape.stet or course.stet.
data Model { played: Instrument, touch: Touch, is_leaning: Bool }

fn own_fall(body: Body, time: F64) -> F64 {
  (rise, rest) = (F64(body.shape.rise) / 100.0, F64(body.shape.rest) / 100.0)
  if time < rise { return 1.0 }
  rest + (1.0 - rest) * 0.5.pow((time - rise) * 100.0 / F64(body.shape.half_life))
}

fn Model.planet_fall(self, planet: Body, time: F64) -> F64 {
  tone = @played.tone else panic("it sounds")
  if not tone.verdict.is_clear { return own_fall(planet, time) }
  root = @played.system.bodies
    .filter(
      body => body.rank == :planet and not body.is_muted and body.speed == tone.slowest_planet
    )
    .sorted_by(body => -body.orbit)[0]
  if root.speed != tone.fundamental { return own_fall(root, time) }
  if planet.speed == root.speed { return own_fall(planet, time) }
  min(own_fall(planet, time), own_fall(root, time))
}

// Returns a planet's loudness or a moon's index, when the touch has reached `level`.
fn Model.size(self, body: Body, time: F64, level: F64) -> F64 {
  risen = if body.shape.rise == 0 { 1.0 } else { min(100.0 * time / F64(body.shape.rise), 1.0) }
  if body.rank == :planet {
    return F64(body.orbit) / 50.0 * risen * @planet_fall(body, time) * level
  }

  index = F64(body.orbit) / 10.0
  (fallen, floor) = (index * own_fall(body, time), if @is_leaning { min(index, 1.5) } else { 0.0 })
  risen * if @touch == :struck { max(fallen * level, floor) } else { max(fallen, floor) * level }
}

// Plays a note for `seconds`, lets it go, and compares the samples with the plain formula.
pub fn expect_plain_formula(played: Instrument, touch: Touch, seconds: F64) {
  (decay, release) = match touch {
    :steady => (0.0, 25.0)
    :blown => (0.0, 14.0)
    :struck => (0.9, 2.2)
  }

  model = Model { played, touch, is_leaning: leans_on_moons(played.system) }

  // It's played low enough for the filter to pass all of it.
  hertz = min(200.0, 12_000.0 / Patch(played).reach)
  var synth = playing(played, hertz, touch)
  var sound = record(edit synth, seconds)
  held = F64(sound.size) / sample_rate
  synth.receive(:release(hertz))
  sound += record(edit synth, 0.2)

  // A shape is exact at the end of each block, and runs straight between them.
  for blocks in 45..sound.size / 128 {
    time = F64(blocks) * block
    level = (-decay * (min(time, held) - block) - release * max(time - held, 0.0)).exp()
    turns = time * hertz * played.tuning.to_float()
    height = wave.height_at(played.system, turns, body => model.size(body, time, level))
    at = ((time + delay) * sample_rate).round().to_int_clamped()
    expect (sound[at] / note_height).is_near(height, 0.01)
  }
}

test "with any shapes and any touch, the samples follow the plain formula, key down and key up" {
  set_time_limit(120s)
  (size, touch) = (each(1..=6), Touch.all[each(0..Touch.all.size)])
  var dice = random.new(u64(10 * size + Int(touch)))
  for round in 0..12 {
    plain = if round % 3 == 0 {
      random_system.draw(edit dice, size)
    } else {
      random_system.draw_clear_note(edit dice, size).system
    }

    played = Instrument(random_system.with_shapes(edit dice, plain))
    expect played.tone == Instrument(plain).tone and played.tuning == Instrument(plain).tuning
    expect_plain_formula(played, touch, [0.3, 1.1][round % 2])
  }
}

test "each note keeps its own time" {
  played = with_retuning("azure-planet-1-50-30-40-10_rose-moon-1-40-20-30-25")
  var both = playing(played, 200.0, :steady), first = playing(played, 200.0, :steady)
  _ = (record(edit both, 1.0), record(edit first, 1.0))
  both.receive(:press(300.0, :steady))
  var second = playing(played, 300.0, :steady)
  (one, other) = (record(edit first, 0.5), record(edit second, 0.5))
  for i, sample in record(edit both, 0.5) { expect sample.is_near(one[i] + other[i], 1e-6) }
}
