test "a fraction is kept in its lowest terms" {
  expect Fraction(6, 4) == Fraction(3, 2)
  expect Fraction(6, 4).written() == "3/2"
  expect Fraction(8, 4).written() == "2"
}

test "thirds are exact" {
  expect Fraction(1, 3).times(Fraction(3)) == one
  expect Fraction(333_333, 1_000_000).is_below(Fraction(1, 3))
  expect not Fraction(1, 3).is_below(Fraction(2, 6))
}

test "whole numbers, fractions and decimals are read exactly" {
  expect parse("3") == Fraction(3)
  expect parse(" 14 / 10 ") == Fraction(7, 5)
  expect parse("1.41") == Fraction(141, 100)
  expect parse("1.05") == Fraction(21, 20)
  expect parse(".5") == Fraction(1, 2)
}

test "anything else is refused" {
  text = each("", ".", "0", "1/0", "-2", "1/2/3", "1.2.3", "fast", "1e3", "99999999999999999999")
  expect parse(text) is none
}

test "a number has up to nine digits, and up to eight of them after its point" {
  expect parse("1.00000001") == Fraction(100_000_001, 100_000_000)
  expect parse("999999999/333333333") == Fraction(3)
  expect parse(each("10.00000001", ".000000001", "1/1000000000")) is none
}

test "what's written reads back" (top: u16, bottom: u16) {
  fraction = Fraction(Int(top) + 1, Int(bottom) + 1)
  expect parse(fraction.written()) == fraction
}
