// Overtones above half the sample rate would come back as tones that nobody predicted. So the sound
// is made at several times the rate, and this filters those out as it brings the rate down.
import math { pi, tau }

pub const oversampling = 4

const tap_count = 96
const taps: List<F64> = List.filled_by(tap_count, i => tap(i))

// A sinc in a Blackman window. The count of taps is even, so x is never zero.
fn tap(index: Int) -> F64 {
  along = F64(index) / F64(tap_count - 1)
  window = 0.42 - 0.5 * (tau * along).cos() + 0.08 * (2.0 * tau * along).cos()
  x = pi * (along - 0.5) * F64(tap_count - 1) / F64(oversampling)
  window * x.sin() / x / F64(oversampling)
}

pub type Decimator { recent: List<F64> }

pub fn Decimator.new() -> Decimator { Decimator { recent: List.filled(tap_count, 0.0) } }

pub fn Decimator.reduce(edit self, fast: [F64], edit block: [F32]) {
  require fast.size == block.size * oversampling

  @recent.extend(fast)
  for i in 0..block.size {
    var total = 0.0
    for offset, weight in taps { total += weight * @recent[i * oversampling + offset] }
    block[i] = F32(total)
  }

  @recent.remove_range(0, fast.size)
}
