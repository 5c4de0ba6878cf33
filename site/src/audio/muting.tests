// Listens to notes whose bodies are muted and unmuted.
import random
import ../rules/instrument { Instrument }
import ../rules/random_system
import ./envelope { Envelope, Touch }
import ./patch { Patch }
import ./plain_formula { expect_plain_formula }
import ./recording { amplitude_at, load, peak, playing, record, with_retuning }
import ./synth { note_height }

test "with any bodies muted, the samples follow the plain formula" {
  set_time_limit(120s)
  (size, touch) = (each(2..=6), Touch.all[each(0..Touch.all.size)])
  var dice = random.new(u64(10 * size + Int(touch)))
  for _ in 0..10 {
    shaped = random_system.with_shapes(edit dice, random_system.draw(edit dice, size))
    expect_plain_formula(Instrument(random_system.with_mutes(edit dice, shaped)), touch, 0.3)
  }
}

test "a planet that has died away with its root stays silent as it's muted and unmuted" {
  text = "azure-planet-1-25-0-2-0_rose-planet-2-25"
  var synth = playing(with_retuning(text), 200.0, :steady)
  _ = record(edit synth, 0.5)
  for next in ["{text}-muted", text] {
    synth.receive(load(with_retuning(next)))
    expect peak(record(edit synth, 0.2)) < 1e-6
  }
}

test "a note isn't heard once the planets that aren't muted have fallen away" {
  (text, late) = ("azure-planet-1-25-0-2-0_rose-planet-141/100-25", Envelope.held_for(:struck, 1.0))
  expect Patch(with_retuning(text)).is_heard(late)
  expect not Patch(with_retuning("{text}-muted")).is_heard(late)
}

test "editing a muted moon, or what it carries, changes no sample until it's unmuted" {
  before = with_retuning("azure-planet-1-45_rose-moon-1-20-muted_jade-moonlet-2-10")
  after = each(
    "azure-planet-1-45_rose-moon-1-42-muted_jade-moonlet-2-10",
    "azure-planet-1-45_rose-moon-1-20-30-9-50-muted_jade-moonlet-2-10",
    "azure-planet-1-45_rose-moon-3-20-muted_jade-moonlet-2-10",
    "azure-planet-1-45_rose-moon-1-20-muted_jade-moonlet-5-10",
  )
  var edited = playing(before, 220.0, :steady), unedited = playing(before, 220.0, :steady)
  _ = (record(edit edited, 0.3), record(edit unedited, 0.3))
  edited.receive(load(with_retuning(after)))
  expect record(edit edited, 0.3) == record(edit unedited, 0.3)

  // The bodies come back in line, or merged overtones wouldn't add up as they're predicted to.
  unmuted = with_retuning(after.replace("-muted", ""))
  edited.receive(load(unmuted))
  var never_muted = playing(unmuted, 220.0, :steady)
  _ = (record(edit edited, 0.8), record(edit never_muted, 1.4))
  (sound, expected) = (record(edit edited, 0.1), record(edit never_muted, 0.1))
  for harmonic in 1..=8 {
    hertz = 220.0 * F64(harmonic)
    expect amplitude_at(sound, hertz).is_near(amplitude_at(expected, hertz), 1e-4)
  }
}

test "a bright moon leaves no stray tones as it's muted" {
  text = "azure-planet-1-50_rose-moon-16-50-muted_jade-moonlet-16-50"
  var synth = playing(with_retuning(text.replace("-muted", "")), 1100.0, :steady)
  _ = record(edit synth, 0.1)
  synth.receive(load(with_retuning(text)))
  sound = record(edit synth, 0.02)

  // At the least oversampling, ×175 and ×177 would come back down to these.
  for hertz in [500.0, 2700.0] { expect amplitude_at(sound, hertz) / note_height < 0.001 }
}
