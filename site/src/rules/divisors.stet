// Facts about divisibility, which the proofs about fractions use. None of this is ever run.

// Whether one number divides another doesn't change when both are scaled.
pub proof fn scaling(number: Int, divisor: Int, scale: Int) {
  require number >= 0, divisor > 0, scale > 0
  claim (number % divisor == 0) == ((number * scale) % (divisor * scale) == 0)
}

// Dividing two numbers by their greatest common divisor leaves them no other common factor.
pub proof fn nothing_left_to_cancel(a: Int, b: Int, factor: Int) {
  require 0 < a <= Int.max_value(), 0 < b <= Int.max_value(), factor >= 2
  claim (a / a.gcd(b)) % factor != 0 or (b / a.gcd(b)) % factor != 0

  greatest = a.gcd(b)
  prove greatest % (factor * greatest) != 0
}

// Whatever divides two scaled numbers also divides their scaled greatest common divisor. The proof
// follows Euclid's algorithm.
pub proof fn divides_scaled_gcd(a: Int, b: Int, scale: Int, divisor: Int) {
  require 0 < a <= Int.max_value(), 0 < b <= Int.max_value(), scale > 0, divisor > 0
  require (a * scale) % divisor == 0, (b * scale) % divisor == 0
  claim (a.gcd(b) * scale) % divisor == 0
  decreases a + b

  if a > b {
    divides_scaled_gcd(a - b, b, scale, divisor)
  } else if b > a {
    divides_scaled_gcd(b - a, a, scale, divisor)
  }
}
