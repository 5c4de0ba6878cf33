import math { tau }
import ./notation
import ./wave

fn sidebands_of(system: System) -> List<Sideband> {
  shared = fundamental.shared_by(system.sounding().map(body => body.speed)) else return []
  predict(system, shared)
}

test "one moon spreads sidebands on both sides of its planet, and past zero" {
  strong = sidebands_of(notation.known("azure-planet-1-50_rose-moon-3/2-10"))
    .filter(sideband => sideband.amplitude.abs() > 100_000)
    .map(sideband => (sideband.harmonic, sideband.amplitude))
  expect strong.sorted()
    == [(-4, 114_903), (-1, -440_051), (2, 765_198), (5, 440_051), (8, 114_903)]
}

test "the sidebands add up to the wave" {
  system = notation.known(
    each(
      "azure-planet-1-40_rose-moon-7/5-50",
      "azure-planet-2-50_rose-moon-3-25_jade-moon-1/2-12_amber-moon-22/7-40",
      "azure-planet-1-50_rose-moon-2-30_jade-moonlet-5/3-20_amber-moon-1-10",
      "azure-planet-1-50_rose-moon-1-50_jade-moonlet-1-50_amber-moonlet-2-50",
      "azure-planet-1-50_rose-moon-2-0_jade-moonlet-7/5-20_amber-planet-3/2-40_pearl-moon-9-9",
    )
  )
  shared = fundamental.shared_by(system.sounding().map(body => body.speed)) else panic("it sounds")
  sidebands = predict(system, shared)
  for turns in [0.013, 0.37, 2.9] {
    angle = tau * shared.to_float() * turns
    total = sidebands.sum(it => F64(it.amplitude) * (angle * F64(it.harmonic)).sin())
    expect (total / 1e6).is_near(wave.height(system, turns), 0.002)
  }
}
