test "the stops go from slowest to fastest" {
  for i in 1..stops.size { expect stops[i - 1].is_below(stops[i]) }
}

test "a speed is from 1/8 to 16, and no finer than hundredths" {
  expect parse("0.125") == Fraction(1, 8) and parse("16") == Fraction(16)
  expect parse("15.99") == Fraction(1599, 100)
  expect parse(each("1/9", "16.01", "1.414", "102/101")) is none
}

test "every speed reads back as its field shows it" {
  for bottom in 1..=100 {
    for top in bottom.ceil_div(8)..=16 * bottom {
      expect parse(Fraction(top, bottom).written()) == Fraction(top, bottom)
    }
  }
}

test "stepping moves along the stops and halts at the ends" {
  expect stepped(Fraction(1), 2) == Fraction(5, 4)
  expect stepped(Fraction(1), -2) == Fraction(3, 4)
  expect stepped(Fraction(15), 9) == Fraction(16)
  expect stepped(Fraction(1, 8), -1) == Fraction(1, 8)
}

test "a typed speed stays as it is until it's stepped to a stop beside it" {
  typed = Fraction(141, 100)
  expect stepped(typed, 0) == typed
  expect stepped(typed, 1) == Fraction(3, 2)
  expect stepped(typed, -1) == Fraction(7, 5)
}
