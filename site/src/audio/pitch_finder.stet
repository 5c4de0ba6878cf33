// Finds the pitch of some samples by how soon they repeat, which is McLeod's method. It knows
// nothing of the system that made them, so it's a second opinion on the exact arithmetic.
import math { tau }

pub const window_size = 4096

const lowest_hertz = 55.0
const quietest = 0.0005

// A likeness of 1 is a perfect repeat.
const least_likeness = 0.95

pub type Heard = silence | no_pitch | pitch(hertz: F64)

data Peak { lag: F64, likeness: F64 }

pub fn listen(samples: [F64], sample_rate: F64) -> Heard {
  if samples.all(sample => sample.abs() < quietest) { return :silence }

  wave = smoothed(samples, sample_rate)
  longest_lag = min((sample_rate / lowest_hertz).to_int_clamped(), wave.size / 2)
  found = peaks(List.filled_by(longest_lag, lag => likeness(wave, lag)))
  best = found.max_by(peak => peak.likeness) else return :no_pitch
  if best.likeness < least_likeness { return :no_pitch }

  // A wave also repeats after two periods, or three, so take the first peak that's about as good.
  first = found.first_where(peak => peak.likeness >= 0.985 * best.likeness) else best
  :pitch(sample_rate / first.lag)
}

// High overtones make peaks that are too narrow to measure between samples, so this dulls them. The
// start is dropped, since the filter hasn't settled there.
fn smoothed(samples: [F64], sample_rate: F64) -> List<F64> {
  rate = 1.0 - (-tau * 1500.0 / sample_rate).exp()
  var once = 0.0, twice = 0.0, wave = List<F64>()
  for i, sample in samples {
    once += rate * (sample - once)
    twice += rate * (once - twice)
    if i >= samples.size / 16 { wave.push(twice) }
  }

  wave
}

// How much the first half of the wave is like the stretch that's `lag` samples later, from -1 to 1.
fn likeness(wave: [F64], lag: Size) -> F64 {
  var product = 0.0, energy = 1e-12
  for i in 0..wave.size / 2 {
    (now, later) = (wave[i], wave[i + lag])
    product += now * later
    energy += now * now + later * later
  }

  2.0 * product / energy
}

// Returns the top of each hill after the first, which is only the wave being like itself.
fn peaks(likenesses: [F64]) -> List<Peak> {
  start = likenesses.find_where(it => it < 0.0) else return []
  var found = List<Peak>(), is_new_hill = true
  for lag in start + 1..likenesses.size - 1 {
    (before, here, after) = (likenesses[lag - 1], likenesses[lag], likenesses[lag + 1])
    if here <= 0.0 { is_new_hill = true }
    if here <= 0.0 or here <= before or here < after { continue }

    // The true top lies between the samples, on the parabola through these three.
    shift = (before - after) / (before - 2.0 * here + after) / 2.0
    peak = Peak { lag: F64(lag) + shift, likeness: here - (before - after) * shift / 4.0 }
    if is_new_hill {
      found.push(peak)
    } else if peak.likeness > found[found.size - 1].likeness {
      found[found.size - 1] = peak
    }

    is_new_hill = false
  }

  found
}
