import random
import ../rules/instrument { Instrument }
import ../rules/notation
import ../rules/random_system
import ./envelope { faintest_level }
import ./recording {
  amplitude_at, load, peak, playing, record, sample_rate, steady_note, without_retuning,
}

// Lets time pass without the work of making its sound. It's here since the voices are private.
pub fn skip(edit synth: Synth, seconds: F64) {
  for edit voice in synth.voices { voice.advance(seconds) }
  _ = record(edit synth, 0.005)
}

test "every predicted bar is in the sound, even when the system changes under a held key" {
  system = notation.known(
    each(
      "azure-planet-1-40_rose-moon-1-25",
      "azure-planet-1-40_rose-moon-7/5-40",
      "azure-planet-1-50_rose-moon-3/2-20_jade-moonlet-1/2-15_amber-moon-2-8_pearl-planet-2-30",
    )
  )
  played = Instrument(system)
  predicted = played.tone else panic("it sounds")

  var synth = playing(without_retuning("azure-planet-1-10_rose-moon-7/5-5"), 220.0, :steady)
  _ = record(edit synth, 0.037)
  synth.receive(load(played))
  _ = record(edit synth, 0.3)
  sound = record(edit synth, 0.25)
  for bar in predicted.bars {
    hertz =
      220.0 * predicted.fundamental.times(predicted.tuning(true)).to_float() * F64(bar.harmonic)
    expect (amplitude_at(sound, hertz) / note_height).is_near(F64(bar.amplitude()) / 1e6, 0.001)
  }
}

test "a system of any shape sounds its predicted bars, and nothing else" {
  set_time_limit(120s)
  size = each(2..=6)
  var dice = random.new(size)
  for _ in 0..8 {
    played = random_system.draw_clear_note(edit dice, size)
    bars = played.tone?.bars else panic("it sounds")

    // It's played low enough for every bar to be heard, and with a whole number of samples a
    // period.
    period = max(4 * bars[bars.size - 1].harmonic, 1000)
    key_hertz = sample_rate / F64(period)
    var synth = steady_note(played, key_hertz)
    sound = record(edit synth, 2.1 / key_hertz)[..2 * period].map(sample => sample / note_height)

    for bar in dice.sample(bars, min(bars.size, 40)) {
      heard = amplitude_at(sound, F64(bar.harmonic) * key_hertz)
      expect heard.is_near(F64(bar.amplitude()) / 1e6, 0.001)
    }

    power = 2.0 * sound.sum(sample => sample * sample) / F64(sound.size)
    expect power.is_near(bars.sum(bar => (F64(bar.amplitude()) / 1e6).pow(2.0)), 0.001)
  }
}

test "an overtone above half the sample rate doesn't come back as a lower one" {
  // The third sideband is at 1,000 + 3 × 14,000 Hz, and would come back at 5,000.
  var synth = playing(without_retuning("azure-planet-1-50_rose-moon-14-40"), 1000.0, :steady)
  _ = record(edit synth, 0.1)
  expect amplitude_at(record(edit synth, 0.1), 5000.0) < 1e-4
}

test "a steady note lasts until it's released, and a struck one dies by itself" {
  var steady = playing(without_retuning("azure-planet-1-50"), 440.0, :steady)
  _ = record(edit steady, 2.0)
  steady.receive(:release(220.0))
  expect peak(record(edit steady, 0.5)[20_000..]).is_near(note_height, 0.001)
  steady.receive(:release(440.0))
  expect peak(record(edit steady, 0.5)[20_000..]) == 0.0

  var struck = playing(without_retuning("azure-planet-1-50"), 440.0, :struck)
  expect peak(record(edit struck, 8.0)) > 0.25
  expect struck.voices.is_empty()
}

test "a change of speed or of size doesn't click" {
  var synth = playing(without_retuning("azure-planet-1-50"), 100.0, :steady)
  var sound = record(edit synth, 0.052)
  synth.receive(load(without_retuning(each("azure-planet-2-50", "azure-planet-1-0"))))
  sound += record(edit synth, 0.1)
  for i in 1..sound.size { expect (sound[i] - sound[i - 1]).abs() < 0.01 }
}

test "a forearm on the keys doesn't clip, and the newest notes are kept" {
  var synth =
    playing(without_retuning("azure-planet-1-50_rose-moon-1-30_jade-planet-2-50"), 200.0, :steady)
  for i in 1..17 { synth.receive(:press(200.0 + F64(i), :steady)) }
  expect peak(record(edit synth, 1.0)) < 1.0
  expect synth.voices.map(voice => voice.hertz) == List.filled_by(8, i => F64(209 + i))
}

test "a struck note mellows as it fades" {
  var synth = playing(without_retuning("azure-planet-1-50_rose-moon-3-10"), 200.0, :struck)
  early = record(edit synth, 0.1)
  late = record(edit synth, 2.0)[90_000..]
  expect amplitude_at(early, 800.0) / amplitude_at(early, 200.0) > 0.5
  expect amplitude_at(late, 800.0) / amplitude_at(late, 200.0) < 0.1
}

test "a patch reaches at least as high as its highest bar" {
  set_time_limit(120s)
  size = each(1..=6)
  var dice = random.new(size)
  for _ in 0..100 {
    played = Instrument(random_system.draw(edit dice, size))
    tone = played.tone else panic("it sounds")
    highest = F64(tone.bars.last()?.harmonic else 0) * played.tuned(tone.fundamental).to_float()
    expect highest <= Patch(played).reach * 1.000001
  }
}

test "only a bright note is made at a higher rate, and a chord shares the work" {
  mellow = without_retuning("azure-planet-1-45_rose-moon-1-50")
  expect playing(mellow, 1000.0, :steady).oversampling() == 4

  bright = without_retuning("azure-planet-1-45_rose-moon-16-50_jade-moonlet-16-50")
  var synth = playing(bright, 1000.0, :steady)
  var chosen: List<Int> = [synth.oversampling()]
  for i in 1..8 {
    synth.receive(:press(1000.0 + F64(i), :steady))
    chosen.push(synth.oversampling())
  }

  expect chosen == [32, 16, 8, 8, 4, 4, 4, 4]
}

test "a change of oversampling doesn't click" {
  var plain = playing(without_retuning("azure-planet-1-45_rose-moon-2-20"), 440.0, :steady)
  var changing = copy plain
  for reach in [1.0, 2000.0, 1.0, 500.0, 2000.0, 1000.0, 1.0] {
    changing.voices[0].patch.reach = reach
    (expected, found) = (record(edit plain, 0.01), record(edit changing, 0.01))
    for i, sample in found { expect sample.is_near(expected[i], 0.001) }
  }
}

test "a key that's up again before the synthesizer hears of it still sounds" {
  var synth = playing(without_retuning("azure-planet-1-50"), 440.0, :steady)
  synth.receive(:release(440.0))
  expect peak(record(edit synth, 0.1)) > 0.9 * note_height
}

test "with any touch, a note is heard and then ends, however soon its key comes up" {
  touch = Touch.all[each(0..Touch.all.size)]
  var synth = playing(without_retuning("azure-planet-1-50"), 440.0, touch)
  var sound = record(edit synth, F64(each(0, 1, 2, 5, 10, 20, 50, 200)) / 1000.0)
  synth.receive(:release(440.0))
  sound += record(edit synth, -faintest_level.ln() / touch.release)
  expect peak(sound) > 0.2 * note_height and synth.voices.is_empty()
}
