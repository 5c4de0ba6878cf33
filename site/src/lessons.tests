import ./rules/fraction { Fraction }
import ./rules/tone { Tone, analyze }

fn sound_of(system: System) -> Tone { analyze(system) else panic("every lesson sounds") }
fn harmonics(system: System) -> List<Int> { sound_of(system).bars.map(bar => Int(bar.harmonic)) }

test "only the bell and the gong are clusters" {
  expect Lesson.all.filter(it => not sound_of(it.system()).verdict.is_clear) == [:bell, :gong]
}

test "only the welcome and the missing pitch are retuned" {
  tunings = Lesson.all.map(it => (it, sound_of(it.system()).tuning(true)))
  expect tunings.filter(it => it.1 != fraction.one)
    == [(Lesson.welcome, Fraction(2)), (Lesson.missing, Fraction(6))]
}

test "the welcome stays on its key wherever its moon's moon is pulled" {
  var welcome = Lesson.welcome.system()
  welcome.set_orbit(:rose, each(15, 50))
  welcome.set_orbit(:jade, each(0..=50))
  found = sound_of(welcome)
  expect found.verdict.is_clear and found.tuning(true) == Fraction(2)
}

test "the lessons say what's true" {
  folding = sound_of(Lesson.folding.system()).bars
  expect folding.any(bar => bar.folded != 0) and folding.all(bar => bar.direct * bar.folded == 0)
  expect sound_of(Lesson.brass.system()).bars[..5].all(bar => bar.direct * bar.folded != 0)
  expect not harmonics(Lesson.missing.system()).has(1)
  expect 200 <= harmonics(Lesson.gong.system()).size < 1000

  var clarinet = Lesson.clarinet.system()
  expect harmonics(clarinet).all(harmonic => harmonic % 2 == 1)
  clarinet.set_speed(:rose, Fraction(1))
  expect harmonics(clarinet)[..4] == [1, 2, 3, 4]

  var bell = Lesson.bell.system()
  bell.set_speed(:rose, Fraction(3, 2))
  expect sound_of(bell).verdict.is_clear
}
