// Listens to bodies that rise and fall.
import random
import ../rules/instrument { Instrument }
import ../rules/random_system
import ./envelope { Touch }
import ./plain_formula { expect_plain_formula }
import ./recording { load, playing, record, sample_rate, with_retuning }
import ./synth { Synth }

// Plays two notes through a change of size, a change of speed and a release. Returns a sum that
// depends on every sample.
fn fingerprint(touch: Touch) -> F64 {
  var synth = Synth(sample_rate), sound = List<F64>()
  for message in [
    load(with_retuning("azure-planet-3-45_rose-moon-2-20_jade-planet-4-30")),
    :press(220.0, touch),
    load(with_retuning("azure-planet-3-40_rose-moon-2-35_jade-planet-4-0")),
    :press(330.0, touch),
    load(with_retuning("azure-planet-1-45_rose-moon-7/5-22_jade-moonlet-3-8")),
    :release(220.0),
  ] {
    synth.receive(message)
    sound += record(edit synth, 0.2)
  }

  var total = 0.0
  for i, sample in sound { total += sample * F64(i * i % 1009 - 504) }
  total
}

test "with default shapes, the samples are those from before there were shapes" {
  expect Touch.all.map(touch => fingerprint(touch).to_fixed(3))
    == ["-8028.515", "-9776.136", "-15796.468"]
}

test "with any shapes and any touch, the samples follow the plain formula, key down and key up" {
  set_time_limit(120s)
  (size, touch) = (each(1..=6), Touch.all[each(0..Touch.all.size)])
  var dice = random.new(u64(10 * size + Int(touch)))
  for round in 0..12 {
    plain = if round % 3 == 0 {
      random_system.draw(edit dice, size)
    } else {
      random_system.draw_clear_note(edit dice, size).system
    }

    played = Instrument(random_system.with_shapes(edit dice, plain))
    expect played.tone == Instrument(plain).tone and played.tuning == Instrument(plain).tuning
    expect_plain_formula(played, touch, [0.3, 1.1][round % 2])
  }
}

test "each note keeps its own time" {
  played = with_retuning("azure-planet-1-50-30-40-10_rose-moon-1-40-20-30-25")
  var both = playing(played, 200.0, :steady), first = playing(played, 200.0, :steady)
  _ = (record(edit both, 1.0), record(edit first, 1.0))
  both.receive(:press(300.0, :steady))
  var second = playing(played, 300.0, :steady)
  (one, other) = (record(edit first, 0.5), record(edit second, 0.5))
  for i, sample in record(edit both, 0.5) { expect sample.is_near(one[i] + other[i], 1e-6) }
}
