// Facts about divisibility, which the proofs about fractions use. None of this is ever run.

pub proof fn multiple_divides(divisor: Int, times: Int) {
  require divisor > 0, times >= 0
  claim (divisor * times) % divisor == 0
}

// Whether one number divides another doesn't change when both are scaled.
pub proof fn scaling(number: Int, divisor: Int, scale: Int) {
  require number >= 0, divisor > 0, scale > 0
  claim (number % divisor == 0) == ((number * scale) % (divisor * scale) == 0)

  if number % divisor == 0 {
    multiple_divides(divisor * scale, number / divisor)
    prove number * scale == divisor * scale * (number / divisor)
  }

  if (number * scale) % (divisor * scale) == 0 {
    times = (number * scale) / (divisor * scale)
    prove number * scale == divisor * times * scale
    prove number == divisor * times
    multiple_divides(divisor, times)
  }
}

// Dividing two numbers by their greatest common divisor leaves them no other common factor.
pub proof fn nothing_left_to_cancel(a: Int, b: Int, factor: Int) {
  require 0 < a <= Int.max_value(), 0 < b <= Int.max_value(), factor >= 2
  claim (a / a.gcd(b)) % factor != 0 or (b / a.gcd(b)) % factor != 0

  greatest = a.gcd(b)
  scaling(a / greatest, factor, greatest)
  scaling(b / greatest, factor, greatest)
  prove a / greatest * greatest == a and b / greatest * greatest == b
  prove greatest % (factor * greatest) != 0
}

// Whatever divides two scaled numbers also divides their scaled greatest common divisor. The proof
// follows Euclid's algorithm.
pub proof fn divides_scaled_gcd(a: Int, b: Int, scale: Int, divisor: Int) {
  require 0 < a <= Int.max_value(), 0 < b <= Int.max_value(), scale > 0, divisor > 0
  require (a * scale) % divisor == 0, (b * scale) % divisor == 0
  claim (a.gcd(b) * scale) % divisor == 0
  decreases a + b

  if a > b {
    gcd_of_difference(a, b)
    divides_difference(a * scale, b * scale, divisor)
    divides_scaled_gcd(a - b, b, scale, divisor)
  } else if b > a {
    gcd_of_difference(b, a)
    divides_difference(b * scale, a * scale, divisor)
    divides_scaled_gcd(b - a, a, scale, divisor)
  }
}

proof fn gcd_of_difference(a: Int, b: Int) {
  require 0 < b < a <= Int.max_value()
  claim a.gcd(b) == (a - b).gcd(b) and a.gcd(b) == b.gcd(a)

  divides_difference(a, b, a.gcd(b))
  divides_difference(a, b, (a - b).gcd(b))
}

proof fn divides_difference(a: Int, b: Int, divisor: Int) {
  require 0 <= b <= a, divisor > 0, b % divisor == 0
  claim (a % divisor == 0) == ((a - b) % divisor == 0)

  if a % divisor == 0 { multiple_divides(divisor, a / divisor - b / divisor) }
  if (a - b) % divisor == 0 { multiple_divides(divisor, (a - b) / divisor + b / divisor) }
}
