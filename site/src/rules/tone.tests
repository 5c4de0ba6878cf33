import math { tau }
import ./notation
import ./speed
import ./system { Name, Orbit }
import ./wave

fn tone(text: Str) -> Tone { analyze(notation.known(text)) else panic("it should sound") }

test "the classic ratios get the verdicts that textbooks give them" {
  (planet, moon, expected, tuning) = each(
    ("1", "1", Verdict.present, "1"),  // Brass
    ("3", "2", :present, "1"),         // A clarinet
    ("1", "3/2", :present, "2"),
    ("4", "6", :present, "1/2"),
    ("1", "1/5", :implied, "5"),     // A bassoon
    ("1", "7/5", :too_sparse, "1"),  // Chowning's bell
    ("1", "7/2", :too_sparse, "1"),  // A tubular bell
    ("1", "1.41", :too_far, "1"),
  )
  found = tone("azure-planet-{planet}-40_rose-moon-{moon}-15")
  expect found.verdict == expected
  expect found.tuning(true).written() == tuning
  expect found.tuning(false) == fraction.one
}

test "pulling a lone moon outward never turns a clear note into a cluster" {
  planet = speed.stops[each(0..speed.stops.size)]
  var clear_notes = 0
  for moon in speed.stops {
    for loudness in [1, 45] {
      var system =
        notation.known("azure-planet-{planet.written()}-{loudness}_rose-moon-{moon.written()}-0")
      var was_clear = false
      for orbit in 1..=50 {
        system.set_orbit(:rose, orbit)
        found = analyze(system) else panic("it should sound")
        expect found.verdict.is_clear or not was_clear
        was_clear = found.verdict.is_clear
      }

      if was_clear { clear_notes += 1 }
    }
  }

  expect clear_notes > 0
}

test "a moon at a simple ratio keeps its note on the key from index 0.3 to 5.0" {
  (moon, tuning) = each(("5/4", 4), ("4/3", 3), ("5/3", 3), ("5/2", 2), ("1/6", 6))
  found = tone("azure-planet-1-45_rose-moon-{moon}-{each(3..=50)}")
  expect found.verdict.is_clear and found.tuning(true) == Fraction(tuning)
}

test "a bell is left alone at every index" {
  moon = each("7/5", "7/2")
  found = tone("azure-planet-1-45_rose-moon-{moon}-{each(1..=50)}")
  expect not found.verdict.is_clear and found.tuning(true) == fraction.one
}

test "a silent moon has no say in the fundamental, and nor does its own moon" {
  found = tone("azure-planet-2-40_rose-moon-7/5-0_jade-moonlet-1/3-30")
  expect found.fundamental == Fraction(2)
  expect found.bars.map(bar => (bar.harmonic, bar.amplitude())) == [(1, 800_000)]
  expect analyze(notation.known("azure-planet-1-0_rose-moon-1-20")) is none
}

test "a muted planet has no bar, and the others don't swell" {
  found = tone("azure-planet-1-50_rose-planet-2-50-muted")
  expect found.bars == [Bar { harmonic: 1, direct: 500_000 }]
  expect analyze(notation.known("azure-planet-1-40-muted_rose-moon-1-20")) is none
}

test "the verdict and the tuning go by what muting leaves" {
  (text, is_clear, tuning) = each(
    ("azure-planet-1-35_rose-moon-1/6-10-muted", true, "1"),
    ("azure-planet-1-50-muted_rose-planet-2-50", true, "1/2"),
    ("azure-planet-1-25_rose-moon-3/2-15_jade-planet-141/100-25-muted", true, "2"),
    ("azure-planet-1/5-25-muted_rose-planet-1-25_jade-planet-7/5-25", false, "1"),
  )
  expect tone(text).verdict.is_clear == is_clear and tone(text).tuning(true).written() == tuning
}

test "the distance is measured from the slowest planet that sounds" {
  expect tone("azure-planet-14-40_rose-planet-3-20_jade-planet-2-0").distance == 3
}

test "two planets at one speed make one bar" {
  found = tone("azure-planet-3/2-10_rose-planet-1.5-20")
  expect found.bars == [Bar { harmonic: 1, direct: 600_000 }]
}

test "a bar is kept down to a thousandth of full loudness" {
  // A planet at 2% has sidebands of 0.02 × J(1, index). That's 0.000999 at 0.1, and 0.00199 at 0.2.
  expect tone("azure-planet-5-1_rose-moon-1-1").bars.map(bar => bar.harmonic) == [5]
  expect tone("azure-planet-5-1_rose-moon-1-2").bars.map(bar => bar.harmonic) == [4, 5, 6]
}

test "sidebands that are each too faint can merge into a bar that's kept" {
  found = tone("azure-planet-5-1_rose-moon-1-1_jade-planet-5-1_amber-moon-1-1")
  expect found.bars.map(bar => (bar.harmonic, bar.direct)) == [(4, -1998), (5, 39_900), (6, 1998)]
}

test "the most tangled system that can be built is still worked out" {
  found = tone(
    "azure-planet-1551/97-50_rose-moon-1423/89-50_jade-moonlet-1327/83-50"
      + "_violet-moonlet-1263/79-50_amber-planet-1167/73-50_pearl-moon-1135/71-50"
  )
  expect found.fundamental == Fraction(1, 97 * 89 * 83 * 79 * 73 * 71)
  expect found.verdict == :too_far
}

// This finds a harmonic in one period of the wave by Fourier's method, with no Bessel functions.
fn measure(period: [F64], harmonic: Int) -> F64 {
  var total = 0.0
  for i, height in period {
    total += height * (tau * F64(harmonic * i) / F64(period.size)).sin()
  }

  2.0 * total / F64(period.size)
}

type Halves = Int where 1 <= it <= 6
data Addition { parent: Name?, halves: Halves, orbit: Orbit, is_muted: Bool }

test "the bars are the harmonics that are really in the wave" (additions: [Addition; 5]) {
  var system = System()
  are_mutes_kept = each(false, true)
  for addition in additions {
    added = match addition.parent {
      some(parent) => system.add_moon(system.bodies[Int(parent) % system.bodies.size].name)
      none => system.add_planet()
    }

    name = added else continue
    system.set_speed(name, Fraction(addition.halves, 2))
    system.set_orbit(name, addition.orbit)
    system.set_muted(name, are_mutes_kept and addition.is_muted)
  }

  found = analyze(system) else panic("the first planet sounds")
  period =
    List.filled_by(1024, i => wave.height(system, F64(i) / 1024.0 / found.fundamental.to_float()))
  for harmonic in 1..=24 {
    bar = found.bars.first_where(it => it.harmonic == harmonic) else Bar { harmonic }
    expect measure(period, harmonic).is_near(F64(bar.direct + bar.folded) / 1e6, 0.0012)
  }
}
