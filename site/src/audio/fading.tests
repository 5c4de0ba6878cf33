// Listens to how the moons' indexes fade with a note.
import random
import ../lessons { Lesson }
import ../rules/instrument { Instrument }
import ../rules/random_system
import ../rules/shape { Shape }
import ../rules/system
import ./patch { Patch }
import ./plain_formula { expect_fade, leans_on_moons }
import ./recording { amplitude_at, playing, record, sample_rate, with_retuning }

test "an index stops at 1.5 in a struck note that leans on its moons, and in no other" {
  set_time_limit(120s)
  size = each(2..=6)
  var dice = random.new(size), kinds = Set<(Bool, Bool)>()
  for round in 0..24 {
    system = if round % 3 == 0 {
      random_system.draw(edit dice, size)
    } else {
      random_system.draw_clear_note(edit dice, size).system
    }

    played = Instrument(system, may_retune: dice.below(2) == 0)
    expect_fade(played, :struck, if leans_on_moons(system) { 1.5 } else { 0.0 })
    expect_fade(played, if round % 2 == 0 { :steady } else { :blown }, 0.0)
    _ = kinds.add((played.tone?.verdict.is_clear == true, leans_on_moons(system)))
  }

  // There were clusters, and clear notes of both kinds.
  expect kinds.size == 3
}

test "the brass, the bell, the electric piano and the gong mellow all the way" {
  lesson = each(Lesson.brass, Lesson.bell, Lesson.piano, Lesson.gong)
  var system = lesson.system()

  // The piano's ping has a shape, which moments.tests listens to.
  system.set_shape(:violet, Shape {})
  expect_fade(Instrument(system), :struck, 0.0)
}

test "a struck clarinet settles on the overtones of index 1.5" {
  var synth = playing(Instrument(Lesson.clarinet.system()), 260.0, :struck)
  sound = record(edit synth, 3.1)
  for seconds in [0.34, 1.0, 3.0] {
    window = sound[(seconds * sample_rate).to_int_clamped()..][..4096]
    first = amplitude_at(window, 260.0)
    expect (amplitude_at(window, 3.0 * 260.0) / first).is_near(0.73, 0.01)
    expect (amplitude_at(window, 5.0 * 260.0) / first).is_near(0.69, 0.01)
  }
}

test "a moon keeps its floor in the patch as its planet goes silent, though its fall is freed" {
  text = "azure-planet-3-45_rose-moon-2-20_jade-planet-3-10_amber-moon-2-20"
  heard = Patch(with_retuning(text)).operators[3]
  silent = Patch(with_retuning(text.replace("3-10", "3-0"))).operators[3]
  expect heard.course.limit == :floor(15, 20) and silent.course.limit == :free
  expect silent.floor == heard.floor
}
