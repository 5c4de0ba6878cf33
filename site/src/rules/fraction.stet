// Exact positive fractions. Every speed is one, so nothing about pitch is ever rounded.
import ./divisors

pub type Positive = Int where it >= 1

pub type Fraction { pub readonly top: Positive, pub readonly bottom: Positive }
  // It's in its lowest terms, so `==` compares two fractions by their values.
  claim share_no_factor(@top, @bottom)

pub const one = Fraction(1)

spec fn share_no_factor(a: Int, b: Int) -> Bool {
  every factor in 2..=a { a % factor != 0 or b % factor != 0 }
}

pub fn Fraction.new(top: Positive, bottom: Positive = 1) -> Fraction {
  claim result.top * bottom == top * result.bottom

  factor = top.gcd(bottom)
  prove every other in 2..=top { top / factor % other != 0 or bottom / factor % other != 0 } by {
    divisors.nothing_left_to_cancel(top, bottom, other)
  }

  Fraction { top: top / factor, bottom: bottom / factor }
}

pub fn Fraction.times(self, other: Fraction) -> Fraction {
  claim result.top * (@bottom * other.bottom) == (@top * other.top) * result.bottom

  Fraction(@top * other.top, @bottom * other.bottom)
}

pub fn Fraction.inverse(self) -> Fraction {
  claim result.top * @top == result.bottom * @bottom

  Fraction(@bottom, @top)
}

// This is the order that the claims go by. It's apart from `is_below`, so that they check that too.
pub spec fn is_less(a: Fraction, b: Fraction) -> Bool { a.top * b.bottom < b.top * a.bottom }

pub fn Fraction.is_below(self, other: Fraction) -> Bool {
  @top * other.bottom < other.top * @bottom
}

// This rounds, so it's only for drawing and for making samples.
pub fn Fraction.to_float(self) -> F64 { F64(@top) / F64(@bottom) }

pub fn Fraction.written(self) -> Text {
  if @bottom == 1 { "{@top}" } else { "{@top}/{@bottom}" }
}

// Longer numbers are refused, so that the product of any two fits an Int.
const max_digits = 9

spec fn value(digits: [u8]) -> Int { value_of_digits(digits, 10) }

spec fn is_positive_number(digits: [u8]) -> Bool {
  digits.size <= 9 and value(digits) > 0 and every digit in digits { '0' <= digit <= '9' }
}

// It's two numbers with a slash between them, or one with up to eight decimal places.
pub spec fn is_readable(text: [u8]) -> Bool {
  if text.cut('/') is (top, some(bottom)) {
    return is_positive_number(top.trim()) and is_positive_number(bottom.trim())
  }

  (whole, after_point) = text.trim().cut('.')
  decimals = after_point else []
  is_positive_number(whole + decimals) and decimals.size <= 8
}

// Whether a readable text has exactly this value.
pub spec fn spells(text: [u8], number: Fraction) -> Bool {
  if text.cut('/') is (top, some(bottom)) {
    return number.top * value(bottom.trim()) == value(top.trim()) * number.bottom
  }

  (whole, after_point) = text.trim().cut('.')
  decimals = after_point else []
  scale = 10.power(decimals.size)
  number.top * scale == (value(whole) * scale + value(decimals)) * number.bottom
}

// Reads "3", "7/5" or "1.41". A decimal is read exactly, so that one is 141/100.
pub fn parse(text: Str) -> Fraction? {
  claim (result is not none) == is_readable(text)
  claim if result is some(found) { spells(text, found) }

  if text.cut('/') is (top, some(bottom)) {
    return Fraction(try parse_positive(top.trim()), try parse_positive(bottom.trim()))
  }

  (whole, after_point) = text.trim().cut('.')
  decimals = after_point else ""
  if decimals.size >= max_digits { return none }
  proof joining_digits(whole, decimals)
  Fraction(try parse_positive(whole + decimals), 10.pow(decimals.size))
}

fn parse_positive(digits: Str) -> Positive? {
  claim (result is not none) == is_positive_number(digits)
  claim if result is some(number) { number == value(digits) }

  if digits.size > max_digits { return none }
  Positive.of(try digits.parse_digits(10))
}

proof fn joining_digits(front: [u8], back: [u8]) {
  claim value(front + back) == value(front) * 10.power(back.size) + value(back)

  if back.size > 0 { joining_digits(front, back[..back.size - 1]) }
}
