import ./rules/fraction { Fraction }
import ./rules/tone { Tone, analyze }

fn sound_of(system: System) -> Tone { analyze(system) else panic("every lesson sounds") }
fn harmonics(system: System) -> List<Int> { sound_of(system).bars.map(bar => Int(bar.harmonic)) }

test "only the bell and the gong are clusters" {
  expect Lesson.all.filter(it => not sound_of(it.system()).verdict.is_clear) == [:bell, :gong]
}

test "the lessons say what's true" {
  folding = sound_of(Lesson.folding.system()).bars
  expect folding.any(bar => bar.folded != 0) and folding.all(bar => bar.direct * bar.folded == 0)
  expect sound_of(Lesson.brass.system()).bars[..5].all(bar => bar.direct * bar.folded != 0)
  expect not harmonics(Lesson.missing.system()).has(1)
  expect 200 <= harmonics(Lesson.gong.system()).size < 1000

  var clarinet = Lesson.clarinet.system()
  expect harmonics(clarinet).all(harmonic => harmonic % 2 == 1)
  clarinet.set_speed(:rose, Fraction(1))
  expect harmonics(clarinet)[..4] == [1, 2, 3, 4]

  var bell = Lesson.bell.system()
  bell.set_speed(:rose, Fraction(3, 2))
  expect sound_of(bell).verdict.is_clear
}
