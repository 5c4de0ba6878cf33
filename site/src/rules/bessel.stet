// Bessel functions of the first kind. J(n, x) is the size of the nth sideband that a wobble of x
// radians makes.

// Returns (n, J(n, x)) for each order n, negative ones too, out to where they have died away.
pub fn orders(x: F64) -> List<(Int, F64)> {
  // A fall can leave an index so small that Miller's method would overflow.
  if x.abs() < 1e-9 { return [(0, 1.0)] }

  var found = List<(Int, F64)>()
  for order, value in from_zero(x.abs()) {
    // An odd order changes its sign when either it or x does.
    mirror = if order % 2 == 0 { 1.0 } else { -1.0 }
    signed = if x < 0.0 { value * mirror } else { value }
    found.push((order, signed))
    if order > 0 { found.push((-order, signed * mirror)) }
  }

  found
}

// This is Miller's method. The recurrence is only stable downward, so it starts from any small
// value at a high order, and is then scaled to make J0 + 2 J2 + 2 J4 + … come to 1.
fn from_zero(x: F64) -> List<F64> {
  highest = (x + 6.0 * x.cbrt()).to_int_clamped() + 6
  var values = List.filled(highest + 2, 0.0)
  values[highest] = 1e-30
  for order in reverse 0..highest {
    values[order] = 2.0 * F64(order + 1) / x * values[order + 1] - values[order + 2]
  }

  var total = values[0]
  for order in 2..values.size by 2 { total += 2.0 * values[order] }
  values.map(value => value / total)
}
