fn merged(pairs: [(Int, Int)]) -> List<Bar> {
  merge(pairs.map(((harmonic, amplitude)) => Sideband { harmonic, amplitude }))
}

test "sidebands on one frequency make one bar, and a folded one changes its sign" {
  expect merged([(3, 50), (-1, 30), (1, 70), (3, -20), (0, 99), (-2, -10)]) == [
    Bar { harmonic: 1, direct: 70, folded: -30 },
    Bar { harmonic: 2, direct: 0, folded: 10 },
    Bar { harmonic: 3, direct: 30, folded: 0 },
  ]
}

test "a folded sideband can cancel the one that it lands on" {
  expect merged([(2, 40), (-2, 40)]).map(bar => bar.amplitude()) == [0]
  expect merged([]).is_empty()
}
