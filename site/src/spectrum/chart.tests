import random
import ../audio/patch { Patch }
import ../rules/random_system

test "what's measured is drawn on the same scales as the bars" {
  var amplitudes = List.filled(200, 0.0)
  amplitudes[40] = 0.1
  glow = Chart { key_hertz: 100.0 }.glow(10.0, amplitudes)
  top = glow.min_by(point => point.y) else panic("it has points")
  expect top.x == 61.0 and top.y.is_near(100.0 / 3.0, 0.001)
}

test "of bars too close to tell apart, the tallest is drawn" {
  overtones = [(1, 5000, 1.001), (2, 9000, 1.002), (3, 7000, 1.003), (4, 2000, 1.5)].map(
    ((harmonic, direct, ratio)) => Overtone { bar: Bar { harmonic, direct }, ratio }
  )
  expect Chart { key_hertz: 100.0, overtones }.bars_to_draw().map(it => it.bar.harmonic) == [2, 4]
}

test "no arithmetic overflows, with the largest denominators that share no factor" {
  set_time_limit(120s)
  var dice = random.new(each(0..24))
  var system = random_system.draw(edit dice, 6), bottoms = [100, 99, 97, 91, 89, 83]
  dice.shuffle(edit bottoms)
  for i, body in copy system.bodies {
    // Each speed is just under 1 or just under 16.
    top = [1, 16][dice.below(2)] * bottoms[i] - 1
    system.set_speed(body.name, Fraction(top, bottoms[i]))
    system.set_orbit(body.name, 50)
  }

  played = Instrument(system)
  expect Patch(played).operators.all(operator => 0.98 < operator.ratio < 16.0)
  charted = Chart(played, 440.0)
  expect charted.fundamental == Fraction(1, 100 * 99 * 97 * 91 * 89 * 83)
  for overtone in charted.overtones + charted.too_high {
    expect charted.exact_ratio(overtone).to_float().is_near(overtone.ratio, 1e-9)
  }
}

test "a stroke is drawn on the same scales as a bar" {
  expect Chart { key_hertz: 100.0 }.strokes([(4.0, 100_000), (-1.0, -10_000)])
    == "M61.00 100v-66.7M16.00 100v-33.3"
}
