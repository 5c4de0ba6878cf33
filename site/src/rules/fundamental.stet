// The fundamental that some speeds share, which is how often their whole pattern repeats.
import ./divisors
import ./fraction { Fraction, Positive }

// Whether `whole` is `part` times a whole number.
pub spec fn goes_into(part: Fraction, whole: Fraction) -> Bool {
  (whole.top * part.bottom) % (whole.bottom * part.top) == 0
}

// Returns the largest fraction that goes into every one of the speeds.
pub fn shared_by(speeds: [Fraction]) -> Fraction? {
  claim (result is none) == speeds.is_empty()
  claim if result is some(found) {
    every speed in speeds { goes_into(found, speed) }
  }

  claim if result is some(found) {
    every other: Fraction {
      if every speed in speeds { goes_into(other, speed) } { goes_into(other, found) }
    }
  }

  var shared = try speeds.first()
  for at, speed in speeds {
    next = shared_by_two(shared, speed)
    prove every earlier in speeds[..at] { goes_into(next, earlier) } by {
      chain(next, shared, earlier)
    }

    shared = next
  }

  shared
}

// Returns how many times the fundamental goes into the speed.
pub fn harmonic_number(speed: Fraction, fundamental: Fraction) -> Positive {
  require (speed.top * fundamental.bottom) % (speed.bottom * fundamental.top) == 0
  claim result * fundamental.top * speed.bottom == speed.top * fundamental.bottom

  (speed.top * fundamental.bottom) / (speed.bottom * fundamental.top)
}

fn shared_by_two(a: Fraction, b: Fraction) -> Fraction {
  claim goes_into(result, a) and goes_into(result, b)
  claim every other: Fraction {
    if goes_into(other, a) and goes_into(other, b) { goes_into(other, result) }
  }

  // Over a common denominator, it's the greatest common divisor of the two numerators.
  (a_top, b_top, bottom) = (a.top * b.bottom, b.top * a.bottom, a.bottom * b.bottom)
  top = a_top.gcd(b_top)
  shared = Fraction(top, bottom)

  proof over_one_denominator(shared, a, top, a_top, bottom)
  proof over_one_denominator(shared, b, top, b_top, bottom)
  prove every other: Fraction {
    if goes_into(other, a) and goes_into(other, b) { goes_into(other, shared) }
  } by {
    // Over that denominator, all three tests become tests of whole numbers.
    in_other_terms(other, a, a_top, bottom)
    in_other_terms(other, b, b_top, bottom)
    in_other_terms(other, shared, top, bottom)
    divisors.divides_scaled_gcd(a_top, b_top, other.bottom, bottom * other.top)
  }

  shared
}

// The test in `goes_into` gives the same answer when `whole` is written as top/bottom.
proof fn in_other_terms(part: Fraction, whole: Fraction, top: Int, bottom: Int) {
  require top > 0, bottom > 0, whole.top * bottom == top * whole.bottom
  claim goes_into(part, whole) == ((top * part.bottom) % (bottom * part.top) == 0)

  divisors.scaling(whole.top * part.bottom, whole.bottom * part.top, bottom)
  divisors.scaling(top * part.bottom, bottom * part.top, whole.bottom)
}

// Over one denominator, a fraction goes into another if its numerator does.
proof fn over_one_denominator(
  part: Fraction,
  whole: Fraction,
  part_top: Int,
  top: Int,
  bottom: Int,
) {
  require part_top > 0, top > 0, bottom > 0, top % part_top == 0
  require part.top * bottom == part_top * part.bottom, whole.top * bottom == top * whole.bottom
  claim goes_into(part, whole)

  in_other_terms(part, whole, top, bottom)
}

proof fn chain(small: Fraction, middle: Fraction, large: Fraction) {
  require goes_into(small, middle), goes_into(middle, large)
  claim goes_into(small, large)

  first = (middle.top * small.bottom) / (middle.bottom * small.top)
  second = (large.top * middle.bottom) / (large.bottom * middle.top)
  prove middle.top * small.bottom == first * middle.bottom * small.top
  prove large.top * middle.bottom == second * large.bottom * middle.top

  // So the small one goes into the large one `first` times `second` times.
  prove large.top * small.bottom == large.bottom * small.top * (first * second)
}
