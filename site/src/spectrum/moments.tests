// Checks the bars for a moment against figures worked out by hand, and against the sound.
import random
import ../audio/envelope { Envelope, Touch }
import ../audio/patch { Patch }
import ../audio/pitch_finder { listen, window_size }
import ../audio/recording { amplitude_at, delay, playing, record, sample_rate, with_retuning }
import ../audio/synth { note_height }
import ../lessons { Lesson }
import ../rules/fraction { Fraction }
import ../rules/instrument { Instrument }
import ../rules/notes
import ../rules/random_system
import ../rules/system { System }
import ./chart { Chart, percent, share }

const c4 = notes.hertz(60)

fn frozen(played: Instrument, touch: Touch, time: F64) -> Chart {
  Chart.frozen(played, c4, Envelope.held_for(touch, time))
}

// Returns `size` samples of a held note, with `time` in the middle of them.
fn sound_around(played: Instrument, hertz: F64, touch: Touch, time: F64, size: Int) -> List<F64> {
  var synth = playing(played, hertz, touch)
  start = ((time + delay) * sample_rate).round().to_int_clamped() - size / 2
  record(edit synth, time + F64(size) / sample_rate)[start..][..size].map(it => it / note_height)
}

// Each pair is a multiple of the key and its percentage.
fn expect_heard(played: Instrument, touch: Touch, time: F64, figures: [(F64, F64)]) {
  charted = frozen(played, touch, time)
  sound = sound_around(played, c4, touch, time, 1468)
  for (ratio, expected) in figures {
    overtone =
      charted.overtones.first_where(it => it.ratio.is_near(ratio, 1e-9)) else panic("it has a bar")
    expect percent(overtone.bar.amplitude()) == "{expected.to_fixed(1)}%"
    expect (100.0 * amplitude_at(sound, ratio * c4)).is_near(expected, 0.5)
  }
}

fn expect_on_c4(played: Instrument, time: F64) {
  sound = sound_around(played, c4, :steady, time, window_size)
  expect listen(sound, sample_rate) is :pitch(heard) and heard.is_near(c4, 0.1)
}

test "a moon rises to its full index, and falls to its rest" {
  played = with_retuning("azure-planet-1-50_rose-moon-1-40-20-30-25")
  expect frozen(played, :steady, 0.0).overtones.is_empty()
  expect frozen(played, :steady, 0.1).overtones[..2].map(it => percent(it.bar.amplitude()))
    == ["12.9%", "70.6%"]
  expect frozen(played, :steady, 0.2) == Chart(played, c4)
  expect_heard(played, :steady, 0.5, [(1.0, 49.4), (2.0, 71.4)])
  expect_heard(played, :steady, 4.0, [(1.0, 65.0), (2.0, 46.0)])
}

test "the electric piano and the marimba sound as they're charted" {
  (piano, marimba) = (Instrument(Lesson.piano.system()), Instrument(Lesson.marimba.system()))
  expect_heard(piano, :struck, 0.1, [(13.0, 2.251)])
  expect_heard(piano, :struck, 0.5, [(1.0, 46.2)])
  expect_heard(marimba, :struck, 0.2, [(1.0, 37.6), (2.0, 1.0), (4.0, 1.0)])
  expect_heard(marimba, :struck, 0.5, [(1.0, 10.2)])
}

test "a clarinet's index stops at 1.5, and its rise is still obeyed" {
  played = with_retuning("azure-planet-3-45_rose-moon-2-20-0-10-0")
  for time in [1.0, 3.0] {
    expect_heard(played, :steady, time, [(1.0, 71.1), (3.0, 51.6)])
    expect_on_c4(played, time)
  }

  rising = Patch(with_retuning("azure-planet-3-45_rose-moon-2-20-100-10-0"))
  expect rising.strengths(Envelope.held_for(:struck, 0.5))[1].is_near(0.75, 1e-9)
}

test "a faster planet may die before its root but not after it, unless they're a cluster" {
  second = with_retuning("azure-planet-1-20_rose-planet-2-20-0-50-0")
  expect_heard(second, :steady, 1.0, [(1.0, 40.0), (2.0, 10.0)])
  first = with_retuning("azure-planet-1-20-0-50-0_rose-planet-2-20")
  expect_heard(first, :steady, 1.0, [(1.0, 10.0), (2.0, 10.0)])
  expect_on_c4(first, 1.0)
  cluster = with_retuning("azure-planet-1-20-0-50-0_rose-planet-141/100-20")
  expect_heard(cluster, :steady, 1.0, [(1.0, 10.0), (1.41, 40.0)])
}

test "planets that imply their fundamental fall together" {
  played = with_retuning("azure-planet-2-15-0-100-0_rose-planet-3-15-0-10-0_jade-planet-4-15")
  expect_heard(played, :steady, 1.0, [(2.0, 15.0), (3.0, 15.0), (4.0, 15.0)])
  expect_on_c4(played, 1.0)
}

test "one loud planet doesn't swell as another dies" {
  played = with_retuning("azure-planet-1-50-0-50-0_rose-planet-141/100-50")
  expect_heard(played, :steady, 1.0, [(1.0, 12.5), (1.41, 50.0)])
}

test "with default shapes, a steady note's bars are the full ones once it has spoken" {
  var dice = random.new(each(1..=20))
  played = Instrument(random_system.draw(edit dice, 4))
  expect frozen(played, :steady, 0.01) == Chart(played, c4)
}

// Speeds in halves keep the period short, so that the note hardly changes while it's measured.
fn draw_in_halves(edit dice: random.Rng, size: Int) -> System {
  var plain = random_system.draw(edit dice, size)
  for body in copy plain.bodies { plain.set_speed(body.name, Fraction(1 + dice.below(7), 2)) }
  random_system.with_shapes(edit dice, plain)
}

fn expect_heard_as_charted(played: Instrument, touch: Touch, hundredths: Int) {
  // A rise or an attack ends in a corner on a whole hundredth, which a measurement would blur.
  time = (1.5 + F64(hundredths)) / 100.0
  charted = frozen(played, touch, time)

  // It's measured over two periods, which take 4 ms, as far up as the filter passes everything.
  (period, hertz) = (96, 500.0)
  sound = sound_around(played, hertz / charted.fundamental.to_float(), touch, time, 2 * period)
  for harmonic in 1..=36 {
    bar = (charted.overtones + charted.too_high).first_where(it => it.bar.harmonic == harmonic)
    expected = share(bar?.bar.amplitude() else 0)
    expect amplitude_at(sound, F64(harmonic) * hertz).is_near(expected, 0.005)
  }
}

test "at any moment, with any shapes and touch, the bars are the overtones that are heard" {
  set_time_limit(120s)
  (size, touch) = (each(1..=6), Touch.all[each(0..Touch.all.size)])
  var dice = random.new(u64(10 * size + Int(touch)))
  for round in 0..9 {
    played = Instrument(draw_in_halves(edit dice, size))
    expect_heard_as_charted(played, touch, dice.below([30, 150, 400][round % 3]))
  }
}

test "with any bodies muted, a moment's bars are still the overtones that are heard" {
  set_time_limit(120s)
  (size, touch) = (each(2..=6), Touch.all[each(0..Touch.all.size)])
  var dice = random.new(u64(10 * size + Int(touch)))
  for _ in 0..6 {
    played = Instrument(random_system.with_mutes(edit dice, draw_in_halves(edit dice, size)))
    expect_heard_as_charted(played, touch, dice.below(100))
  }
}
