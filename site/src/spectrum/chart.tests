test "what's measured is drawn on the same scales as the bars" {
  var amplitudes = List.filled(200, 0.0)
  amplitudes[40] = 0.1
  outline = Chart { key_hertz: 100.0 }.outline(10.0, amplitudes)
  top = outline.min_by(point => point.y) else panic("it has points")
  expect top.x == 61.0 and top.y.is_near(100.0 / 3.0, 0.001)
}

test "of bars too close to tell apart, the tallest is drawn" {
  overtones = [(1, 5000, 1.001), (2, 9000, 1.002), (3, 7000, 1.003), (4, 2000, 1.5)].map(
    ((harmonic, direct, ratio)) => Overtone { bar: Bar { harmonic, direct }, ratio }
  )
  expect Chart { key_hertz: 100.0, overtones }.visible().map(it => it.bar.harmonic) == [2, 4]
}
