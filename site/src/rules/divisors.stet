// Facts about divisibility, which the proofs about fractions use. None of this is ever run.

pub proof fn multiple_divides(divisor: Int, times: Int) {
  require divisor > 0, times >= 0
  claim (divisor * times) % divisor == 0
}

// Whether one number divides another doesn't change when both are scaled.
pub proof fn scaling(number: Int, divisor: Int, scale: Int) {
  require number >= 0, divisor > 0, scale > 0
  claim (number % divisor == 0) == ((number * scale) % (divisor * scale) == 0)

  if number % divisor == 0 {
    multiple_divides(divisor * scale, number / divisor)
    prove number * scale == divisor * scale * (number / divisor)
  }

  if (number * scale) % (divisor * scale) == 0 {
    times = (number * scale) / (divisor * scale)
    prove number * scale == divisor * times * scale
    prove number == divisor * times
    multiple_divides(divisor, times)
  }
}

// Dividing two numbers by their greatest common divisor leaves them no other common factor.
pub proof fn nothing_left_to_cancel(a: Int, b: Int, factor: Int) {
  require 0 < a <= Int.max_value(), 0 < b <= Int.max_value(), factor >= 2
  claim (a / a.gcd(b)) % factor != 0 or (b / a.gcd(b)) % factor != 0

  greatest = a.gcd(b)
  scaling(a / greatest, factor, greatest)
  scaling(b / greatest, factor, greatest)
  prove a / greatest * greatest == a and b / greatest * greatest == b
  prove greatest % (factor * greatest) != 0
}
