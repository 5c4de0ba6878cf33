// One note of a patch, made sample by sample.
import math { tau }
import ./envelope { Envelope }
import ./patch { Patch, Swing }

const fade_seconds = 0.02

// `swing` glides toward the operator's, and `gain` is where the last block's ramp ended.
data Oscillator { phase: F64 = 0.0, swing: Swing, gain: F64 = 0.0 }

pub type Voice {
  pub readonly hertz: F64,
  pub envelope: Envelope,
  pub patch: Patch,
  pub is_leaving: Bool = false,
  oscillators: List<Oscillator>,
  fade: F64,
}

// What each rank of bodies has added up so far, for one block of samples.
pub data Mix {
  planets: List<F64> = [],
  moons: List<F64> = [],
  moonlets: List<F64> = [],
  nothing: List<F64> = [],
}

pub fn Mix.reset(edit self, size: Size) {
  if @planets.size != size {
    silence = List.filled(size, 0.0)
    self = Mix { planets: silence, moons: silence, moonlets: silence, nothing: silence }
  }

  @planets.fill(0.0)
}

// A voice that takes over an envelope partway through fades in, so that it doesn't click.
pub fn Voice.new(hertz: F64, take envelope: Envelope, take patch: Patch) -> Voice {
  oscillators = patch.operators.map(it => Oscillator { swing: it.swing_at(envelope.age) })
  Voice { hertz, fade: if envelope.level > 0.0 { 0.0 } else { 1.0 }, envelope, patch, oscillators }
}

pub fn Voice.loudness(self) -> F64 { @envelope.level * @fade }
pub fn Voice.is_over(self) -> Bool { @envelope.is_over() or (@is_leaving and @fade == 0.0) }

// Moves the slow parts of the sound on by one block.
pub fn Voice.advance(edit self, seconds: F64) {
  earlier = @envelope.age
  @envelope.advance(seconds)
  step = min(seconds / fade_seconds, 1.0)
  @fade = (@fade + if @is_leaving { -step } else { step }).clamp(0.0, 1.0)
  for i, operator in @patch.operators {
    (from, to) = (operator.swing_at(earlier), operator.swing_at(@envelope.age))
    edit swing = @oscillators[i].swing
    swing.strength += (to.strength - swing.strength) * step
    swing.floor += (to.floor - swing.floor) * step

    // A shape is followed with no lag. All that glides away is the gap that an edit has left.
    swing.rise = to.rise + (swing.rise - from.rise) * (1.0 - step)
    swing.fall = to.fall + (swing.fall - from.fall) * (1.0 - step)

    // Left to dwindle under a held note, these would become subnormal, and slow to multiply.
    if operator.is_hushed and max(swing.fall, swing.floor) < 1e-12 {
      (swing.fall, swing.floor) = (0.0, 0.0)
      @oscillators[i].gain = 0.0
    }
  }
}

// Adds one block to `mix.planets`.
pub fn Voice.render(edit self, edit mix: Mix, sample_rate: F64, volume: F64) {
  // Going backward through the outline reaches each body just after all of its moons.
  for i, operator in reverse @patch.operators {
    step = operator.ratio * @hertz / sample_rate
    edit oscillator = @oscillators[i]
    height = oscillator.swing.height(@envelope)
    match operator.rank {
      :moonlet => oscillator.run(step, height, edit mix.nothing, edit mix.moonlets)
      :moon => oscillator.run(step, height, edit mix.moonlets, edit mix.moons)
      :planet => oscillator.run(step, height * @fade * volume, edit mix.moons, edit mix.planets)
    }
  }
}

// Adds a wobbled sine wave to `output`, and clears `wobble` for the next body of this rank. The
// wave reaches `height` by the end of the block.
fn Oscillator.run(edit self, step: F64, height: F64, edit wobble: [F64], edit output: [F64]) {
  // Each sample is taken in the middle of its step, so that blocks of different rates join
  // smoothly.
  var phase = @phase + step / 2.0, gain = @gain
  ramp = (height - gain) / F64(output.size)
  for i in 0..output.size {
    gain += ramp
    output[i] += gain * sine(phase + wobble[i])
    wobble[i] = 0.0
    phase += step
  }

  (@phase, @gain) = ((phase - step / 2.0).floor_mod(1.0), gain)
}

// The sine of an angle in turns, by Taylor's series. It's right to a few millionths, and quicker
// than the real one.
fn sine(turns: F64) -> F64 {
  // A triangle wave brings the angle within a quarter turn of zero, and keeps its sine.
  x = tau * (0.25 - (turns - (turns + 0.25).floor() - 0.25).abs())
  y = x * x
  x * (1.0 + y * (-1.0 / 6.0 + y * (1.0 / 120.0 + y * (-1.0 / 5040.0 + y * (1.0 / 362880.0)))))
}

test "the quick sine is close to the real one" {
  for i in -2000..2000 {
    turns = F64(i) / 777.0
    expect sine(turns).is_near((tau * turns).sin(), 5e-6)
  }
}
