// Decides whether a listener would hear the fundamental as the pitch. This is a rule of thumb
// about hearing: the ear tells apart only the first eight or so harmonics, and gets the pitch from
// the strong ones among them.
import ./bars { Bar }
import ./fraction { Positive }

pub const low_harmonics = 8

pub table Verdict | is_clear: Bool {
  present         | true   // The fundamental itself is strong, and within two octaves of a planet.
  implied         | true   // It's within three octaves, and several strong harmonics point to it.
  too_sparse      | false  // It's within three octaves, but too little points to it.
  too_far         | false
}

// `distance` is how many times the fundamental goes into the slowest planet's speed.
pub fn judge(distance: Positive, bars: [Bar]) -> Verdict {
  claim (result == :too_far) == (distance > 8)
  claim (result == :present) == (distance <= 4 and strong_low_harmonics(bars).has(1))
  claim if result == :implied { strong_low_harmonics(bars).size >= 3 }

  // Whatever the rule, a pitch is never claimed without a strong, low harmonic to carry it.
  claim if result.is_clear {
    any bar in bars {
      bar.harmonic <= 8 and every other in bars { other.amplitude() <= 8 * bar.amplitude() }
    }
  }

  if distance > low_harmonics { return :too_far }
  clues = strong_low_harmonics(bars)
  if distance <= 4 and clues.has(1) { return :present }
  if clues.size >= 3 and common_factor(clues) == 1 { :implied } else { :too_sparse }
}

// A strong bar is at least an eighth as high as the tallest.
pub fn strong_low_harmonics(bars: [Bar]) -> List<Positive> {
  claim every harmonic: Positive {
    result.has(harmonic)
      == (harmonic <= 8 and any bar in bars {
        bar.harmonic == harmonic
          and every other in bars { other.amplitude() <= 8 * bar.amplitude() }
      })
  }

  tallest = bars.map(bar => bar.amplitude()).max() else return []
  bars
    .filter(bar => bar.harmonic <= low_harmonics and bar.amplitude() * 8 >= tallest)
    .map(bar => bar.harmonic)
}

// Harmonics that share a factor point to that multiple of the fundamental instead.
fn common_factor(harmonics: [Positive]) -> Int {
  var factor = 0
  for harmonic in harmonics { factor = factor.gcd(harmonic) }
  factor
}
