// Overtones above half the sample rate would come back as tones that nobody predicted. So the sound
// is made at several times the rate, and this filters those out as it brings the rate down.
import math { pi, tau }

// How many fast samples there can be for each one that's heard.
pub const oversamplings = [4, 8, 16, 32]

// The filter stops all that's above this share of the sample rate.
pub const stop_band = 0.625

// Each filter lasts this many of the samples that are heard, so all have the same delay.
const span = 24

const filters: List<List<F64>> = oversamplings.map(oversampling => {
  List.filled_by(span * oversampling, i => tap(i, oversampling))
})

// A sinc in a Blackman window. A tap is in the middle of its fast sample, so x is never zero.
fn tap(index: Int, oversampling: Int) -> F64 {
  along = (F64(index) + 0.5) / F64(span * oversampling)
  window = 0.42 - 0.5 * (tau * along).cos() + 0.08 * (2.0 * tau * along).cos()
  x = pi * (along - 0.5) * F64(span)
  window * x.sin() / x / F64(oversampling)
}

// `pending` is what earlier blocks add to the coming samples. It's already at the rate that's
// heard, so each block can have its own oversampling.
pub type Decimator { pending: List<F64> }

pub fn Decimator.new() -> Decimator { Decimator { pending: List.filled(span - 1, 0.0) } }

pub fn Decimator.reduce(edit self, fast: [F64], edit block: [F32]) {
  choice = oversamplings.find_where(it => fast.size == it * block.size)
    else panic("the block is made at one of the oversamplings")
  oversampling = oversamplings[choice]
  taps = filters[choice]

  @pending.grow_by(block.size, 0.0)
  for at in 0..@pending.size {
    start = (at + 1 - span) * oversampling
    var total = 0.0
    for i in max(start, 0)..min(start + taps.size, fast.size) { total += taps[i - start] * fast[i] }
    @pending[at] += total
  }

  for i in 0..block.size { block[i] = F32(@pending[i]) }
  @pending.remove_range(0, block.size)
}
