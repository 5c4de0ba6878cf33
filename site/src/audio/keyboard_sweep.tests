// Has the pitch finder listen to whole systems, on every key that the piano can reach.
import math { tau }
import random
import ../lessons { Lesson }
import ../rules/instrument { Instrument }
import ../rules/notes
import ../rules/random_system
import ../rules/system { System }
import ../rules/verdict
import ./pitch_finder { listen }
import ./recording {
  amplitude_at, playing, record, record_window, sample_rate, steady_note, with_retuning,
}
import ./synth { skip }

fn play(played: Instrument, hertz: F64, rate: F64) -> List<F64> {
  var synth = steady_note(played, hertz, rate: rate)
  record_window(edit synth)
}

fn is_in_tune(heard: F64, key_hertz: F64) -> Bool {
  (1200.0 * (heard / key_hertz).log2()).abs() <= 2.0
}

test "each lesson that's a clear note is heard on every key, at both usual sample rates" {
  (note, rate) = (each(36..=88), each(44_100.0, 48_000.0))
  for lesson in Lesson.all.filter(it => it is not :bell | :gong) {
    sound = play(Instrument(lesson.system()), notes.hertz(note), rate)
    expect listen(sound, rate) is :pitch(heard) and is_in_tune(heard, notes.hertz(note))
  }
}

// Overtones past 1.5 MHz come back as stray tones, as README.md's Limits say. So such a system is
// played a few cents off its key, where they land on its own harmonics.
fn without_strays(key_hertz: F64, played: System) -> F64 {
  // A quiet planet's strays count too, though they're too faint to have bars.
  var loud = copy played
  for planet in played.planets() { loud.set_orbit(planet.name, 50) }
  highest = Instrument(loud).tone?.bars.last()?.harmonic else panic("it sounds")
  if F64(highest) * key_hertz <= 1_500_000.0 { return key_hertz }
  192_000.0 / (192_000.0 / key_hertz).round()
}

// How nearly a note repeats at a frequency, from -1 to 1. This goes by its spectrum, where the
// pitch finder goes by its samples, and it plays down what's above 1.5 kHz in the same way.
fn likeness_at(hertz: F64, sound: [F64], key_hertz: F64) -> F64 {
  var alike = 0.0, total = 0.0
  for harmonic in 1..=(20_000.0 / key_hertz).to_int_clamped() {
    overtone = F64(harmonic) * key_hertz
    power = (amplitude_at(sound, overtone) / (1.0 + (overtone / 1500.0).pow(2.0))).pow(2.0)
    alike += power * (tau * overtone / hertz).cos()
    total += power
  }

  alike / total
}

type Reading = on_key | above_key | no_pitch | silence

// A note that's off its key may only be read above it, where its wave all but repeats. Each test
// says which of the other readings it allows.
fn judge_reading(sound: [F64], key_hertz: F64) -> Reading {
  match listen(sound, sample_rate) {
    :silence => :silence
    :no_pitch => :no_pitch
    :pitch(heard) if is_in_tune(heard, key_hertz) => :on_key
    :pitch(heard) => {
      expect heard > 1.1 * key_hertz and likeness_at(heard, sound, key_hertz) > 0.97
      :above_key
    }
  }
}

fn expect_nearly_all_on_key(readings: [Reading]) {
  expect readings.count(it => it == :on_key) >= 50 * readings.count(it => it != :on_key)
}

// A steady note always has a pitch. It's only off its key if it's one that stays clear because an
// index counts as 1.5 at most.
fn read_steady(played: Instrument, note: Int) -> Reading {
  key_hertz = without_strays(notes.hertz(note), played.system)
  reading = judge_reading(play(played, key_hertz, sample_rate), key_hertz)
  if reading != :on_key {
    expect reading == :above_key
    expect played.tone is some(tone) and not verdict.judge(tone.distance, tone.bars).is_clear
  }

  reading
}

test "a clear note of any shape is heard on its key, unless its wave all but repeats sooner" {
  set_time_limit(240s)
  var readings = List<Reading>()
  for size in 2..=6 {
    var dice = random.new(u64(size))
    for note in 36..=88 {
      for _ in 0..6 {
        readings.push(read_steady(random_system.draw_clear_note(edit dice, size), note))
      }
    }
  }

  expect_nearly_all_on_key(readings)
}

test "a clear note that muting leaves is heard on its key as often as any other" {
  set_time_limit(240s)
  var readings = List<Reading>()
  for size in 2..=6 {
    var dice = random.new(u64(size))
    for note in 36..=88 {
      played = Instrument(random_system.with_mutes(edit dice, random_system.draw(edit dice, size)))
      if played.tone?.verdict.is_clear == true { readings.push(read_steady(played, note)) }
    }
  }

  expect readings.size > 100
  expect_nearly_all_on_key(readings)
}

// Listens to a struck note at each second until it's gone.
fn follow_struck(played: Instrument, key_hertz: F64, is_held: Bool) -> List<Reading> {
  var synth = playing(played, key_hertz, :struck), readings = List<Reading>()
  _ = record(edit synth, 0.02)
  if not is_held { synth.receive(:release(key_hertz)) }

  loop {
    reading = judge_reading(record_window(edit synth), key_hertz)
    if reading == :silence { return readings }

    // Having no pitch takes a wide index that's falling quickly, which is only so just after a tap.
    expect reading != :no_pitch or (not is_held and readings.is_empty())
    readings.push(reading)
    skip(edit synth, 0.9)
  }
}

test "a struck clear note of any shape is on its key to the end, as often as a steady one is" {
  set_time_limit(240s)
  var readings = List<Reading>(), endings = List<Reading>()
  for size in 2..=6 {
    var dice = random.new(u64(size))
    for note in 36..=88 {
      played = random_system.draw_clear_note(edit dice, size)
      key_hertz = without_strays(notes.hertz(note), played.system)
      followed = follow_struck(played, key_hertz, dice.below(2) == 0)
      readings.extend(followed)
      endings.push(followed.last() else panic("a struck note is heard"))
    }
  }

  expect_nearly_all_on_key(readings)
  expect_nearly_all_on_key(endings)
}

test "a tapped note whose fundamental fades through nothing is soon back on its key" {
  // At index 2.4 the planet's own bar vanishes, and all the others are above 8 kHz.
  played = with_retuning("azure-planet-1/5-19_rose-moon-14-25")
  expect follow_struck(played, notes.hertz(48), false) == [:no_pitch, :on_key, :on_key]
}

test "once it has risen, a clear note with any shapes is on its key as often as a steady one" {
  set_time_limit(240s)
  var readings = List<Reading>()
  for size in 2..=6 {
    var dice = random.new(u64(size))
    for note in 36..=88 {
      plain = random_system.draw_clear_note(edit dice, size).system
      played = Instrument(random_system.with_shapes(edit dice, plain))
      key_hertz = without_strays(notes.hertz(note), plain)
      var synth = playing(played, key_hertz, if note % 2 == 0 { :steady } else { :struck })
      skip(edit synth, 0.02)

      // It's heard a fifth of a second after the last rise, and then twice more.
      last_rise = F64(played.system.bodies.map(it => it.shape.rise).max() else 0) / 100.0
      skip(edit synth, 0.2 + last_rise)
      for _ in 0..3 {
        reading = judge_reading(record_window(edit synth), key_hertz)
        expect reading != :no_pitch
        if reading != :silence { readings.push(reading) }
        skip(edit synth, 1.4)
      }
    }
  }

  expect readings.size > 500
  expect_nearly_all_on_key(readings)
}

// This is one of README.md's Limits.
test "a faint root can be left under planets that all but repeat sooner" {
  played =
    with_retuning("azure-planet-1-1_rose-planet-2-20_jade-planet-3-10-0-10-0_amber-planet-4-10")
  var synth = playing(played, 200.0, :steady)
  _ = record(edit synth, 2.0)
  expect played.tone?.verdict.is_clear == true
  expect listen(record_window(edit synth), sample_rate) is :pitch(heard)
    and is_in_tune(heard, 400.0)
}
