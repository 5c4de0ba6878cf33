// All that can be said about a system's sound before it's played, and how the keys are tuned to it.
import ./bars { Bar, total_at }
import ./fraction { Fraction, Positive, is_less }
import ./fundamental
import ./sidebands { Sideband }
import ./system { Body, System, is_heard_planet }
import ./verdict { Verdict }

// The claims write these two as 1000 and 15 on purpose. They state README.md's figures, so changing
// a constant here breaks a proof, where a claim that named it would follow it without a word.

// A bar that's more than 60 dB below full loudness is left out.
pub const faintest_bar = sidebands.full_amplitude / 1000

// The verdict counts a moon's index as 1.5 at most. Further out, each overtone dips through nothing
// in turn, and a verdict that followed them would throw a held note off its key and back.
pub const widest_judged_orbit = 15

// `bars` are those of the real sound, which aren't always the ones that `verdict` was given for.
pub type Tone {
  pub readonly fundamental: Fraction,
  pub readonly slowest_planet: Fraction,
  pub readonly distance: Positive,
  pub readonly bars: List<Bar>,
  pub readonly verdict: Verdict,
}
  // The slowest planet's speed is `distance` times the fundamental.
  claim @distance * @fundamental.top * @slowest_planet.bottom
    == @slowest_planet.top * @fundamental.bottom

  // A clear note's fundamental is within three octaves of it.
  claim if @verdict.is_clear { @distance <= 8 }

  // No two bars share a frequency.
  claim every i in 1..@bars.size { @bars[i - 1].harmonic < @bars[i].harmonic }

spec fn goes_into_all(part: Fraction, system: System) -> Bool {
  every at, body in system.bodies {
    if system.sounds_at(at) { fundamental.goes_into(part, body.speed) }
  }
}

// Each bar is the sum of what lands on it, and a harmonic has one just when that sum is at least a
// thousandth of full loudness.
pub spec fn is_spectrum_of(shown: [Bar], predicted: [Sideband]) -> Bool {
  are_sums = every bar in shown {
    bar.direct == total_at(predicted, bar.harmonic)
      and bar.folded == -total_at(predicted, -bar.harmonic)
      and (bar.direct + bar.folded).abs() >= 1000
  }

  are_sums and every harmonic: Positive {
    if (total_at(predicted, harmonic) - total_at(predicted, -harmonic)).abs() >= 1000 {
      any bar in shown { bar.harmonic == harmonic }
    }
  }
}

// Returns none if the system is silent.
pub fn analyze(system: System) -> Tone? {
  claim (result is none) == every body in system.bodies { not is_heard_planet(body) }

  // The fundamental is the largest fraction that goes into the speed of each body that sounds.
  claim if result is some(tone) {
    goes_into_all(tone.fundamental, system) and every other: Fraction {
      if goes_into_all(other, system) { fundamental.goes_into(other, tone.fundamental) }
    }
  }

  // The slowest planet is one that's heard, and no other that's heard is slower.
  claim if result is some(tone) {
    any body in system.bodies { is_heard_planet(body) and body.speed == tone.slowest_planet }
  }

  claim if result is some(tone) {
    every body in system.bodies {
      if is_heard_planet(body) { not is_less(body.speed, tone.slowest_planet) }
    }
  }

  // The bars are those of the real indexes, however wide they are.
  claim if result is some(tone) {
    is_spectrum_of(tone.bars, sidebands.predict(system, tone.fundamental))
  }

  // The verdict is that of the system with each index counted as 1.5 at most, and in that system a
  // clear note has a strong, low harmonic.
  claim if result is some(tone) {
    counted = bars_of(system.with_moons_within(15), tone.fundamental)
    tone.verdict == verdict.judge(tone.distance, counted)
      and if tone.verdict.is_clear { verdict.has_one_strong(counted) }
  }

  judged = system.with_moons_within(widest_judged_orbit)
  sounding = judged.sounding()

  // Pulling the moons in changes no speed, and silences nothing.
  prove every part: Fraction {
    goes_into_all(part, system)
      == every body in sounding { fundamental.goes_into(part, body.speed) }
  }

  tone_of(system, judged, sounding)
}

// The same bodies sound in `system`, which gives the bars, as in `judged`, which gives the verdict.
fn tone_of(system: System, judged: System, sounding: [Body]) -> Tone? {
  claim (result is none) == every body in sounding { body.rank != :planet }
  claim if result is some(tone) {
    fundamental.shared_by(sounding.map(body => body.speed)) == tone.fundamental
  }

  claim if result is some(tone) {
    any body in sounding { body.rank == :planet and body.speed == tone.slowest_planet }
  }

  claim if result is some(tone) {
    every body in sounding {
      if body.rank == :planet { not is_less(body.speed, tone.slowest_planet) }
    }
  }

  claim if result is some(tone) { tone.bars == bars_of(system, tone.fundamental) }

  shared = try fundamental.shared_by(sounding.map(body => body.speed))
  slowest = try slowest_planet_of(sounding, shared)
  distance = fundamental.harmonic_number(slowest, shared)
  heard = bars_of(system, shared)

  // A second prediction would slow a drag, so it's only made where it could change the verdict.
  counted = if judged == system or distance > verdict.low_harmonics {
    heard
  } else {
    bars_of(judged, shared)
  }

  Tone {
    fundamental: shared,
    slowest_planet: slowest,
    distance,
    verdict: verdict.judge(distance, counted),
    bars: heard,
  }
}

fn slowest_planet_of(bodies: [Body], shared: Fraction) -> Fraction? {
  claim (result is none) == every body in bodies { body.rank != :planet }
  claim if result is some(found) {
    (any body in bodies { body.rank == :planet and body.speed == found }) and every body in bodies {
      if body.rank == :planet { not is_less(body.speed, found) }
    }
  }

  planets = bodies.filter(body => body.rank == :planet)
  slowest = try planets.min_by(planet => fundamental.harmonic_number(planet.speed, shared))
  prove every planet in planets { not is_less(planet.speed, slowest.speed) } by {
    lower_harmonic_is_slower(
      slowest.speed,
      planet.speed,
      shared,
      fundamental.harmonic_number(slowest.speed, shared),
      fundamental.harmonic_number(planet.speed, shared),
    )
  }

  slowest.speed
}

proof fn lower_harmonic_is_slower(a: Fraction, b: Fraction, shared: Fraction, low: Int, high: Int) {
  require low * shared.top * a.bottom == a.top * shared.bottom
  require high * shared.top * b.bottom == b.top * shared.bottom
  require low <= high
  claim not is_less(b, a)
}

fn bars_of(system: System, shared: Fraction) -> List<Bar> {
  claim every i in 1..result.size { result[i - 1].harmonic < result[i].harmonic }
  claim is_spectrum_of(result, sidebands.predict(system, shared))

  spectrum_of(sidebands.predict(system, shared))
}

// Folds and merges sidebands, and leaves out the bars that are too faint.
pub fn spectrum_of(predicted: [Sideband]) -> List<Bar> {
  claim every i in 1..result.size { result[i - 1].harmonic < result[i].harmonic }
  claim is_spectrum_of(result, predicted)

  merged = bars.merge(predicted)
  prove every harmonic: Positive {
    if every bar in merged { bar.harmonic != harmonic } {
      total_at(predicted, harmonic) == 0 and total_at(predicted, -harmonic) == 0
    }
  }

  merged.filter(bar => bar.amplitude() >= faintest_bar)
}

// Returns what every speed is multiplied by when a key is played.
pub fn Tone.tuning(self, may_retune: Bool) -> Fraction {
  // A clear note's fundamental lands exactly on the key, and any other tone is left alone.
  claim if may_retune and @verdict.is_clear {
    result.top * @fundamental.top == result.bottom * @fundamental.bottom
  } else {
    result.top == result.bottom
  }

  // If retuning moves anything, the slowest planet ends up between the key and three octaves above
  // it. A faster planet can end up much higher, and even past hearing.
  spec top = result.top * @slowest_planet.top
  spec bottom = result.bottom * @slowest_planet.bottom
  claim result.top == result.bottom or bottom <= top <= 8 * bottom

  if may_retune and @verdict.is_clear { @fundamental.inverse() } else { fraction.one }
}

spec fn is_wide_moon(body: Body) -> Bool { body.rank != :planet and body.orbit >= 15 }

// Moving any moons between index 1.5 and 5.0 never changes the verdict or the tuning.
pub proof fn wide_moons_keep_the_tuning(first: System, second: System, may_retune: Bool) {
  require first.bodies.size == second.bodies.size
  require every i, body in first.bodies {
    moved = second.bodies[i]
    moved == body
      or (is_wide_moon(body)
        and is_wide_moon(moved)
        and moved == Body { ..body, orbit: moved.orbit })
  }

  claim if analyze(first) returns before and analyze(second) returns after {
    before?.verdict == after?.verdict and before?.tuning(may_retune) == after?.tuning(may_retune)
  }

  // Both are judged as the very same system.
  (one, other) = (first.with_moons_within(15), second.with_moons_within(15))
  prove every i in 0..first.bodies.size { identical(one.bodies[i], other.bodies[i]) }
  prove identical(one, other)
}

// With its moons pulled in to index 1.5, a system keeps its verdict and its fundamental.
pub proof fn judged_system_keeps_the_pitch(system: System) {
  claim if analyze(system) returns whole and analyze(system.with_moons_within(15)) returns judged {
    whole?.verdict == judged?.verdict and whole?.fundamental == judged?.fundamental
  }

  // Pulling them in a second time changes nothing, so both are judged as the very same system.
  once = system.with_moons_within(15)
  twice = once.with_moons_within(15)
  prove identical(once, twice)
}
