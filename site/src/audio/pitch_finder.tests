import random
import ../lessons { Lesson }
import ../rules/instrument { Instrument }
import ../rules/notation
import ../rules/notes
import ../rules/speed
import ../rules/tone
import ./recording { record_window, sample_rate, steady_note, with_retuning, without_retuning }

fn hear(played: Instrument, note: Int) -> notes.Pitch? {
  var synth = steady_note(played, notes.hertz(note))
  :pitch(hertz) = listen(record_window(edit synth), sample_rate) else return none
  notes.nearest(hertz)
}

test "silence and noise have no pitch" {
  var dice = random.new(1)
  expect listen([], sample_rate) == :silence
  expect listen(List.filled(window_size, 0.0), sample_rate) == :silence
  expect listen(List.filled_by(window_size, _ => dice.float() - 0.5), sample_rate) == :no_pitch
}

test "a missing fundamental is found from its harmonics" {
  samples = List.filled_by(window_size, i => {
    [3.0, 4.0, 5.0].sum(harmonic => (tau * harmonic * 123.4 * F64(i) / sample_rate).sin())
  })

  expect listen(samples, sample_rate) is :pitch(hertz) and hertz.is_near(123.4, 0.05)
}

test "each clear note on the dial is heard on its key once it's retuned" {
  (planet, orbit, note) = each(("1", 3, 60), ("1", 45, 36), ("3/2", 20, 81), ("5", 15, 55))
  var clear_notes = 0
  for stop in speed.stops {
    system = notation.known("azure-planet-{planet}-40_rose-moon-{stop.written()}-{orbit}")
    predicted = tone.analyze(system) else panic("it sounds")
    if not predicted.verdict.is_clear { continue }
    clear_notes += 1
    heard = hear(Instrument(system), note)
    expect heard is some(pitch) and pitch.note == note and pitch.cents.abs() <= 2
  }

  expect clear_notes >= 10
}

// These ratios include every one where a lone moon can make a clear note below its planet.
test "a note is heard on its key at the very first index where it's retuned" {
  (planet, moon) = (each(2..=8), each(1..=16))
  var system = notation.known("azure-planet-1-45_rose-moon-{moon}/{planet}-0")
  for orbit in 1..=50 {
    system.set_orbit(:rose, orbit)
    predicted = tone.analyze(system) else panic("it sounds")
    if not predicted.verdict.is_clear { continue }
    heard = hear(Instrument(system), 60)
    expect heard is some(pitch) and pitch.note == 60 and pitch.cents.abs() <= 2
    break
  }
}

test "without retuning, a moon at 3/2 is heard an octave low" {
  expect hear(without_retuning("azure-planet-1-40_rose-moon-3/2-20"), 69)
    == notes.Pitch { note: 57, cents: 0 }
}

test "a bright note isn't heard below its key" {
  (written, note) = each(
    ("azure-planet-7/3-50_rose-moon-1/3-16", 87),
    ("azure-planet-12-28_rose-moon-10-39", 88),
    ("azure-planet-5/2-41_jade-moon-1/2-12_rose-planet-7/4-26", 88),
    ("azure-planet-1-34_rose-moon-1/6-38_jade-moon-5-23", 81),
    ("azure-planet-1/8-22_rose-moon-6-24_jade-moonlet-1/2-27", 64),
  )
  heard = hear(with_retuning(written), note)
  expect heard is some(pitch) and pitch.note == note and pitch.cents.abs() <= 2
}

test "a pure tone is heard to the cent, from the lowest A to the top key" {
  note = each(21..=88)
  pure = with_retuning("azure-planet-1-40")
  expect hear(pure, note) == notes.Pitch { note, cents: 0 }
}

test "a note whose overtones go far past hearing is still heard on its key" {
  (written, note) = each(
    ("azure-planet-1/4-45_rose-moon-12-50", 76),
    ("azure-planet-1-45_rose-moon-3/2-50_jade-moonlet-12-40", 69),
    ("azure-planet-1-45_rose-moon-3/2-50_jade-moonlet-16-40", 69),
  )
  expect hear(with_retuning(written), note) == notes.Pitch { note, cents: 0 }
}

test "a whistle at the top of hearing isn't read as a low note" {
  whistle = without_retuning("azure-planet-15-40")
  expect hear(whistle, 87) is none
}

test "a pure tone that can be played is heard as it is, and only has no pitch outside the range" {
  set_time_limit(120s)
  planet = each("1/8", "1/3", "3", "13", "15", "16")
  pure = without_retuning("azure-planet-{planet}-40")
  for note in 36..=88 {
    hertz = notes.hertz(note) * pure.system.bodies[0].speed.to_float()
    if hear(pure, note) is some(pitch) {
      played = notes.nearest(hertz)
      expect (100 * (pitch.note - played.note) + pitch.cents - played.cents).abs() <= 2
    } else {
      expect not (27.5 <= hertz <= 15_900.0)
    }
  }
}

test "with the switch off, each lesson that would be retuned is heard at its fundamental, down to A0" {
  set_time_limit(120s)
  lesson = each(Lesson.welcome, Lesson.missing)
  played = Instrument(lesson.system(), may_retune: false)
  fundamental = played.tone?.fundamental else panic("it sounds")
  for note in 36..=88 {
    hertz = notes.hertz(note) * fundamental.to_float()
    if hertz >= 27.5 { expect hear(played, note) == notes.nearest(hertz) }
  }
}
