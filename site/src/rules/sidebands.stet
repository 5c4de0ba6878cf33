// Predicts the sine waves that add up to a system's sound, without making the sound.
//
// It all comes from one identity: sin(a + x sin b) is the sum over n of J(n, x) sin(a + n b). If b
// is itself wobbled by a moon, then n b is wobbled n times as far, and the identity applies again.
import ./bessel
import ./fraction { Fraction }
import ./fundamental
import ./system { Body, System }

// Amplitudes are counted in millionths, so that they add up exactly and in any order.
pub const full_amplitude = 1_000_000

// A sideband's own sidebands are all weaker than it is, so one this faint isn't followed.
const negligible = 1e-5

// Its frequency is `harmonic` times the fundamental, and may be below zero.
pub data Sideband { harmonic: Int, amplitude: Int }

data Oscillator { harmonic: Int, strength: F64, moons: List<Oscillator> }
data Term { harmonic: Int, weight: F64 }

// `shared` is the fundamental of the bodies that sound.
pub fn predict(system: System, shared: Fraction) -> List<Sideband> {
  full = system.bodies.map(
    body => body.strength() * if body.rank == :planet { system.gain() } else { 1.0 }
  )
  predict_with(system, shared, full)
}

// `strengths` has each body's loudness or index, in place of the one that its full orbit gives.
pub fn predict_with(system: System, shared: Fraction, strengths: [F64]) -> List<Sideband> {
  oscillators(system, system.planets(), shared, strengths)
    .flat_map(planet => fan_out(planet, 1, planet.strength))
    .map(term => Sideband {
      harmonic: term.harmonic,
      amplitude: (term.weight * F64(full_amplitude)).round().to_int_clamped(),
    })
}

fn oscillators(
  system: System,
  bodies: [Body],
  shared: Fraction,
  strengths: [F64],
) -> List<Oscillator> {
  bodies.filter(body => system.is_sounding(body)).map(body => Oscillator {
    harmonic: fundamental.harmonic_number(body.speed, shared),
    strength: strengths[system.position(body.name) else panic("it's in the system")],
    moons: oscillators(system, system.moons(body.name), shared, strengths),
  })
}

// Returns the terms of `weight` times the sine of `multiple` times the oscillator's phase.
fn fan_out(oscillator: Oscillator, multiple: Int, weight: F64) -> List<Term> {
  var terms: List<Term> = [Term { harmonic: multiple * oscillator.harmonic, weight }]
  for moon in oscillator.moons { terms = wobbled(terms, moon, F64(multiple) * moon.strength) }
  terms
}

fn wobbled(terms: [Term], moon: Oscillator, radians: F64) -> List<Term> {
  var spread = List<Term>()
  for (order, share) in bessel.orders(radians) {
    for term in terms {
      weight = term.weight * share
      if weight.abs() < negligible { continue }
      for offset in fan_out(moon, order, weight) {
        spread.push(Term { harmonic: term.harmonic + offset.harmonic, weight: offset.weight })
      }
    }
  }

  spread
}
