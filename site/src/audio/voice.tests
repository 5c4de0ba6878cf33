import ./recording { with_retuning }

test "a muted body fades to exactly nothing" {
  text = "azure-planet-3-45_rose-moon-2-20"
  var voice = Voice(220.0, Envelope(:struck), Patch(with_retuning(text))), mix = Mix {}
  voice.patch = Patch(with_retuning("{text}-muted"))
  for _ in 0..300 {
    voice.advance(128.0 / 48_000.0)
    mix.reset(128)
    voice.render(edit mix, 48_000.0, 1.0)
  }

  expect voice.oscillators[0].gain > 0.1 and voice.oscillators[1].gain == 0.0
}
