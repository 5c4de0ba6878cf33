// Helpers for tests that listen to the synthesizer.
import math { tau }
import ./synth { Synth }

pub const sample_rate = 48_000.0

pub fn record(edit synth: Synth, seconds: F64) -> List<F64> {
  var samples = List<F64>(), block = List.filled(128, F32(0.0))
  while F64(samples.size) < seconds * sample_rate {
    synth.fill(edit block)
    samples.extend(block.map(sample => F64(sample)))
  }

  samples
}

// The amplitude at one frequency, by a Fourier sum in a Hann window.
pub fn amplitude_at(samples: [F64], hertz: F64) -> F64 {
  var real = 0.0, imaginary = 0.0
  for i, sample in samples {
    windowed = sample * (1.0 - (tau * F64(i) / F64(samples.size)).cos())
    angle = tau * hertz * F64(i) / sample_rate
    real += windowed * angle.cos()
    imaginary += windowed * angle.sin()
  }

  2.0 * real.hypot(imaginary) / F64(samples.size)
}

pub fn peak(samples: [F64]) -> F64 {
  var highest = 0.0
  for sample in samples { highest = max(highest, sample.abs()) }
  highest
}
