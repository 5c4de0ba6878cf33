// Decides whether a listener would hear the fundamental as the pitch. This is a rule of thumb
// about hearing: the ear tells apart only the first eight or so harmonics, and gets the pitch from
// the strong ones among them.
import ./bars { Bar }
import ./fraction { Positive }

// The claims write this as 8 on purpose, so that changing it breaks a proof.
pub const low_harmonics = 8

pub table Verdict | is_clear: Bool {
  present         | true   // The fundamental itself is strong, and within two octaves of a planet.
  implied         | true   // It's within three octaves, and several strong harmonics point to it.
  too_sparse      | false  // It's within three octaves, but too little points to it.
  too_far         | false
}

// Whether a harmonic has a bar that's at least an eighth as high as every other.
pub spec fn is_strong(bars: [Bar], harmonic: Int) -> Bool {
  any bar in bars {
    bar.harmonic == harmonic and every other in bars { other.amplitude() <= 8 * bar.amplitude() }
  }
}

pub spec fn has_one_strong(bars: [Bar]) -> Bool {
  any harmonic in 1..=8 { is_strong(bars, harmonic) }
}

pub spec fn has_three_strong(bars: [Bar]) -> Bool {
  any low in 1..=8 {
    any middle in low + 1..=8 {
      any high in middle + 1..=8 {
        is_strong(bars, low) and is_strong(bars, middle) and is_strong(bars, high)
      }
    }
  }
}

pub spec fn divides_all_strong(bars: [Bar], factor: Positive) -> Bool {
  every harmonic in 1..=8 {
    if is_strong(bars, harmonic) { harmonic % factor == 0 }
  }
}

// Three or more of the first eight harmonics are strong, and no factor is shared by all that are.
pub spec fn point_to_fundamental(bars: [Bar]) -> Bool {
  has_three_strong(bars) and every factor in 2..=8 { not divides_all_strong(bars, factor) }
}

// `distance` is how many times the fundamental goes into the slowest planet's speed.
pub fn judge(distance: Positive, bars: [Bar]) -> Verdict {
  // A harmonic that had two bars would be counted twice.
  proved require every i in 1..bars.size { bars[i - 1].harmonic < bars[i].harmonic }

  claim (result == :too_far) == (distance > 8)
  claim (result == :present) == (distance <= 4 and is_strong(bars, 1))
  claim (result == :implied)
    == (result != :present and distance <= 8 and point_to_fundamental(bars))
  claim result.is_clear == (result == :present or (distance <= 8 and point_to_fundamental(bars)))

  // Whatever the rule, a pitch is never claimed without a strong, low harmonic to carry it.
  claim if result.is_clear { has_one_strong(bars) }

  if distance > low_harmonics { return :too_far }
  clues = strong_low_harmonics(bars)
  if distance <= 4 and clues.has(1) { return :present }
  proof counting_clues(bars, clues)
  if clues.size < 3 { return :too_sparse }

  factor = common_factor(clues)
  prove every other in 2..=8 {
    divides_all_strong(bars, other) == every clue in clues { clue % other == 0 }
  }

  prove divides_all_strong(bars, factor)
  if factor == 1 { :implied } else { :too_sparse }
}

// A strong bar is at least an eighth as high as the tallest.
pub fn strong_low_harmonics(bars: [Bar]) -> List<Positive> {
  claim every harmonic: Positive {
    result.has(harmonic) == (harmonic <= 8 and is_strong(bars, harmonic))
  }

  claim if every i in 1..bars.size { bars[i - 1].harmonic < bars[i].harmonic } {
    every i in 1..result.size { result[i - 1] < result[i] }
  }

  tallest = bars.map(bar => bar.amplitude()).max() else return []
  bars
    .filter(bar => bar.harmonic <= low_harmonics and bar.amplitude() * 8 >= tallest)
    .map(bar => bar.harmonic)
}

// Harmonics that share a factor point to that multiple of the fundamental instead.
fn common_factor(harmonics: [Positive]) -> Int {
  claim every harmonic in harmonics { result > 0 and harmonic % result == 0 }
  claim every other in 2..=8 {
    if every harmonic in harmonics { harmonic % other == 0 } { result % other == 0 }
  }

  var factor = 0
  for harmonic in harmonics { factor = factor.gcd(harmonic) }
  factor
}

// In a rising list of the strong harmonics, three entries are three different harmonics.
proof fn counting_clues(bars: [Bar], clues: [Positive]) {
  require every harmonic: Positive {
    clues.has(harmonic) == (harmonic <= 8 and is_strong(bars, harmonic))
  }

  require every i in 1..clues.size { clues[i - 1] < clues[i] }
  claim has_three_strong(bars) == (clues.size >= 3)
}
