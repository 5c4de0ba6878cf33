// Finds the pitch of some samples by how soon they repeat, which is McLeod's method. It knows
// nothing of the system that made them, so it's a second opinion on the exact arithmetic.
import math { tau }

pub const window_size = 4096

// This is just under a piano's lowest A.
const lowest_hertz = 27.0

const quietest = 0.0005

// A likeness of 1 is a perfect repeat.
const least_likeness = 0.95

// A bright sound's peaks are only a few samples wide, so they're measured in finer steps. Each step
// is worked out from the `reach` whole lags on either side of it.
const steps_per_lag = 4
const reach = 16

pub type Heard = silence | no_pitch | pitch(hertz: F64)

data Peak { step: F64, likeness: F64 }

pub fn listen(samples: [F64], sample_rate: F64) -> Heard {
  if samples.all(sample => sample.abs() < quietest) { return :silence }

  wave = smoothed(samples, sample_rate)
  longest_lag = min((sample_rate / lowest_hertz).to_int_clamped() + reach, wave.size / 2)
  likenesses = likeness_by_lag(wave, longest_lag)

  // A tone that makes over a third of a turn in one sample can't be traced between samples.
  if likenesses[1] < (tau / 3.0).cos() { return :no_pitch }

  found = peaks(in_finer_steps(likenesses))
  best = found.max_by(peak => peak.likeness) else return :no_pitch
  if best.likeness < least_likeness { return :no_pitch }

  // A wave also repeats after two periods, or three, so take the first peak that's about as good.
  first = found.first_where(peak => peak.likeness >= 0.985 * best.likeness) else best
  :pitch(sample_rate * F64(steps_per_lag) / first.step)
}

// High overtones make peaks that are too narrow to measure between samples, so this dulls them. The
// start is dropped, since the filter hasn't settled there.
fn smoothed(samples: [F64], sample_rate: F64) -> List<F64> {
  rate = 1.0 - (-tau * 1500.0 / sample_rate).exp()
  var once = 0.0, twice = 0.0, wave = List<F64>()
  for i, sample in samples {
    // This takes out what's near half the sample rate, which can't be traced between samples.
    mean = if i < 2 { 0.0 } else { (sample + 2.0 * samples[i - 1] + samples[i - 2]) / 4.0 }
    once += rate * (mean - once)
    twice += rate * (once - twice)
    if i >= samples.size / 16 { wave.push(twice) }
  }

  wave
}

// For each lag, how much the first half of the wave is like the stretch that's that many samples
// later, from -1 to 1.
fn likeness_by_lag(wave: [F64], lags: Int) -> List<F64> {
  half = wave.size / 2
  var likenesses = List<F64>(), energy = 1e-12 + 2.0 * wave[..half].sum(it => it * it)
  for lag in 0..lags {
    var product = 0.0
    for i in 0..half { product += wave[i] * wave[i + lag] }
    likenesses.push(2.0 * product / energy)

    // The later stretch slides on by one sample.
    energy += wave[lag + half] * wave[lag + half] - wave[lag] * wave[lag]
  }

  likenesses
}

const weights: List<List<F64>> = List.filled_by(steps_per_lag, step => {
  List.filled_by(2 * reach, i => weight(i + 1 - reach, F64(step) / F64(steps_per_lag)))
})

// How much the value at `lag` counts toward the one at `at`, on the polynomial that goes through
// all the lags in reach. This is Lagrange's formula.
fn weight(lag: Int, at: F64) -> F64 {
  var product = 1.0
  for other in 1 - reach..=reach {
    if other != lag { product *= (at - F64(other)) / F64(lag - other) }
  }

  product
}

fn in_finer_steps(likenesses: [F64]) -> List<F64> {
  var fine = List<F64>()
  for lag in 0..likenesses.size - reach {
    for around in weights {
      // A wave is as like itself at a negative lag as at the positive one.
      var total = 0.0
      for i, share in around { total += share * likenesses[(lag + i + 1 - reach).abs()] }
      fine.push(total)
    }
  }

  fine
}

// Returns the top of each hill after the first, which is only the wave being like itself.
fn peaks(likenesses: [F64]) -> List<Peak> {
  start = likenesses.find_where(it => it < 0.0) else return []
  var found = List<Peak>(), is_new_hill = true
  for step in start + 1..likenesses.size - 1 {
    (before, here, after) = (likenesses[step - 1], likenesses[step], likenesses[step + 1])
    if here <= 0.0 { is_new_hill = true }
    if here <= 0.0 or here <= before or here < after { continue }

    // The true top lies between the steps, on the parabola through these three.
    shift = (before - after) / (before - 2.0 * here + after) / 2.0
    peak = Peak { step: F64(step) + shift, likeness: here - (before - after) * shift / 4.0 }
    if is_new_hill {
      found.push(peak)
    } else if peak.likeness > found[found.size - 1].likeness {
      found[found.size - 1] = peak
    }

    is_new_hill = false
  }

  found
}
