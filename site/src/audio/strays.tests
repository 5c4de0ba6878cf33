// Listens for anything in the sound that wasn't predicted.
import math { tau }
import random
import ../rules/notes
import ../rules/random_system
import ./recording { record, sample_rate, steady_note }
import ./synth { note_height }

// A note is played so that a whole number of its periods fill this many samples, and each harmonic
// can then be measured exactly. It's a prime, so that a stray tone can't land on one and hide.
const length = 4801

fn amplitude_of(sound: [F64], cycles: Int) -> F64 {
  var real = 0.0, imaginary = 0.0
  for i, sample in sound {
    angle = tau * F64(cycles * i % length) / F64(length)
    real += sample * angle.cos()
    imaginary += sample * angle.sin()
  }

  2.0 * real.hypot(imaginary) / F64(length)
}

test "on every key, a clear note of any shape sounds its predicted bars and no stray tone" {
  set_time_limit(120s)
  size = each(2..=6)
  var dice = random.new(size), tried = 0
  for note in 36..=88 {
    played = random_system.draw_clear_note(edit dice, size)
    periods = (notes.hertz(note) * F64(length) / sample_rate).round().to_int_clamped()
    key_hertz = sample_rate * F64(periods) / F64(length)
    bars = played.tone?.bars else panic("it sounds")

    // README.md's limit is 1.5 MHz, and overtones too faint for bars go on past the highest one.
    if F64(bars[bars.size - 1].harmonic) * key_hertz > 1_300_000.0 { continue }
    tried += 1

    var synth = steady_note(played, key_hertz)
    sound = record(edit synth, 0.11)[..length].map(sample => sample / note_height)

    // Between 18 and 30 kHz, the filter lets less and less through.
    var unexplained = 2.0 * sound.sum(sample => sample * sample) / F64(length)
    for harmonic in 1..=(30_000.0 / key_hertz).to_int_clamped() {
      heard = amplitude_of(sound, harmonic * periods)
      unexplained -= heard * heard
      if F64(harmonic) * key_hertz > 18_000.0 { continue }
      bar = bars.first_where(it => it.harmonic == harmonic)
      expect heard.is_near(F64(bar?.amplitude() else 0) / 1e6, 0.0012)
    }

    // Taken together, any strays are weaker than the faintest bar.
    expect unexplained.abs().sqrt() < 0.001
  }

  expect tried >= 50
}
