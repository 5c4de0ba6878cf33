// How a body's orbit rises and then falls, from the moment that a key is struck.

// The two times are in hundredths of a second, and the rest is a percentage.
pub type Rise = Int where 0 <= it <= 100
pub type HalfLife = Int where 2 <= it <= 200
pub type Rest = Int where 0 <= it <= 100

// By default the orbit is full at once, and stays so.
pub data Shape { rise: Rise = 0, half_life: HalfLife = 50, rest: Rest = 100 }

pub fn seconds(hundredths: Int) -> F64 { F64(hundredths) / 100.0 }

// Returns how much of the orbit has grown, `age` seconds after the strike.
pub fn Shape.rise_at(self, age: F64) -> F64 {
  if age >= seconds(@rise) { 1.0 } else { age / seconds(@rise) }
}

// Returns the share of the orbit that's left, which starts to sink once it has risen.
pub fn Shape.fall_at(self, age: F64) -> F64 {
  halvings = max(age - seconds(@rise), 0.0) / seconds(@half_life)
  rest = F64(@rest) / 100.0
  rest + (1.0 - rest) * (-halvings).exp2()
}

// Whether there's any age at which this fall is lower than the other.
pub fn Shape.ever_falls_below(self, other: Shape) -> Bool {
  if @rest == 100 { return false }
  if @rest < other.rest or @rise < other.rise { return true }
  if @half_life >= other.half_life { return false }
  if @rest == other.rest { return true }

  // It starts no sooner and ends higher, but it's quicker. So if it dips under the other at all,
  // it's under at the one age where both are sinking equally fast.
  (rate, other_rate) = (1.0 / seconds(@half_life), 1.0 / seconds(other.half_life))
  steepness = (F64(100 - @rest) * rate / (F64(100 - other.rest) * other_rate)).log2()
  age = (steepness + seconds(@rise) * rate - seconds(other.rise) * other_rate) / (rate - other_rate)
  @fall_at(age) < other.fall_at(age)
}
