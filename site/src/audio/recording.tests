// Helpers for tests that play the synthesizer and listen to it.
import math { tau }
import ../rules/instrument { Instrument }
import ../rules/notation
import ./envelope { Touch }
import ./patch { Patch }
import ./pitch_finder { window_size }
import ./synth { Message, Synth }

pub const sample_rate = 48_000.0

// The synthesizer works in blocks of this many seconds, and its filter delays the sound a little.
pub const block = 128.0 / sample_rate
pub const delay = 11.0 / sample_rate

// As on the page, a clear note is retuned.
pub fn with_retuning(text: Str) -> Instrument { Instrument(notation.known(text)) }

// With the switch off, each body is played at just the speed that's written.
pub fn without_retuning(text: Str) -> Instrument {
  Instrument(notation.known(text), may_retune: false)
}

pub fn load(played: Instrument) -> Message { :load(Patch(played)) }

// Returns a synthesizer whose key has just gone down.
pub fn playing(played: Instrument, hertz: F64, touch: Touch, rate: F64 = sample_rate) -> Synth {
  var synth = Synth(rate)
  synth.receive(load(played))
  synth.receive(:press(hertz, touch))
  synth
}

// Returns one whose steady note is past its attack.
pub fn steady_note(played: Instrument, hertz: F64, rate: F64 = sample_rate) -> Synth {
  var synth = playing(played, hertz, :steady, rate: rate)
  _ = record(edit synth, 0.02)
  synth
}

pub fn record(edit synth: Synth, seconds: F64) -> List<F64> {
  var samples = List<F64>(), made = List.filled(128, F32(0.0))
  while F64(samples.size) < seconds * sample_rate {
    synth.fill(edit made)
    samples.extend(made.map(sample => F64(sample)))
  }

  samples
}

// Records as many samples as the pitch finder listens to.
pub fn record_window(edit synth: Synth) -> List<F64> { record(edit synth, 0.09)[..window_size] }

// The amplitude at one frequency, by a Fourier sum in a Hann window.
pub fn amplitude_at(samples: [F64], hertz: F64) -> F64 {
  var real = 0.0, imaginary = 0.0
  for i, sample in samples {
    windowed = sample * (1.0 - (tau * F64(i) / F64(samples.size)).cos())
    angle = tau * hertz * F64(i) / sample_rate
    real += windowed * angle.cos()
    imaginary += windowed * angle.sin()
  }

  2.0 * real.hypot(imaginary) / F64(samples.size)
}

pub fn peak(samples: [F64]) -> F64 {
  var highest = 0.0
  for sample in samples { highest = max(highest, sample.abs()) }
  highest
}
