// Exact positive fractions. Every speed is one, so nothing about pitch is ever rounded.
import ./divisors

pub type Positive = Int where it >= 1

pub type Fraction { pub readonly top: Positive, pub readonly bottom: Positive }
  // It's in its lowest terms, so `==` compares two fractions by their values.
  claim share_no_factor(@top, @bottom)

pub const one = Fraction(1)

spec fn share_no_factor(a: Int, b: Int) -> Bool {
  every factor in 2..=a { a % factor != 0 or b % factor != 0 }
}

pub fn Fraction.new(top: Positive, bottom: Positive = 1) -> Fraction {
  claim result.top * bottom == top * result.bottom

  factor = top.gcd(bottom)
  prove every other in 2..=top { top / factor % other != 0 or bottom / factor % other != 0 } by {
    divisors.nothing_left_to_cancel(top, bottom, other)
  }

  Fraction { top: top / factor, bottom: bottom / factor }
}

pub fn Fraction.times(self, other: Fraction) -> Fraction {
  claim result.top * (@bottom * other.bottom) == (@top * other.top) * result.bottom

  Fraction(@top * other.top, @bottom * other.bottom)
}

pub fn Fraction.inverse(self) -> Fraction {
  claim result.top * @top == result.bottom * @bottom

  Fraction(@bottom, @top)
}

pub fn Fraction.is_below(self, other: Fraction) -> Bool {
  @top * other.bottom < other.top * @bottom
}

// This rounds, so it's only for drawing and for making samples.
pub fn Fraction.to_float(self) -> F64 { F64(@top) / F64(@bottom) }

pub fn Fraction.written(self) -> Text {
  if @bottom == 1 { "{@top}" } else { "{@top}/{@bottom}" }
}

// Longer numbers are refused, so that the product of any two fits an Int.
const max_digits = 9

// Reads "3", "7/5" or "1.41". A decimal is read exactly, so that one is 141/100.
pub fn parse(text: Str) -> Fraction? {
  if text.cut('/') is (top, some(bottom)) {
    return Fraction(try parse_positive(top.trim()), try parse_positive(bottom.trim()))
  }

  (whole, after_point) = text.trim().cut('.')
  decimals = after_point else ""
  Fraction(
    try parse_positive(whole + decimals),
    try parse_positive("1" + "0".repeat(decimals.size)),
  )
}

fn parse_positive(digits: Str) -> Positive? {
  if digits.size > max_digits { return none }
  Positive.of(try digits.parse_digits(10))
}
