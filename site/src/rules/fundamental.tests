test "the shared fundamental of some speeds, worked out by hand" {
  expect shared_by([Fraction(3, 2)]) == Fraction(3, 2)
  expect shared_by([Fraction(4), Fraction(6)]) == Fraction(2)
  expect shared_by([Fraction(1), Fraction(7, 5)]) == Fraction(1, 5)
  expect shared_by([Fraction(3, 2), Fraction(9, 4), Fraction(6, 5)]) == Fraction(3, 20)
  expect shared_by([]) is none
}

test "six large prime denominators are still exact" {
  speeds = [97, 89, 83, 79, 73, 71].map(prime => Fraction(16 * prime - 1, prime))
  expect shared_by(speeds) == Fraction(1, 97 * 89 * 83 * 79 * 73 * 71)
}
