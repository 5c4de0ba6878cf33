// How a body's orbit rises and then falls, from the moment that a key is struck.

// The two times are in hundredths of a second, and the rest is a percentage.
pub type Rise = Int where 0 <= it <= 100
pub type HalfLife = Int where 2 <= it <= 200
pub type Rest = Int where 0 <= it <= 100

// By default the orbit is full at once, and stays so.
pub data Shape { rise: Rise = 0, half_life: HalfLife = 50, rest: Rest = 100 }

pub fn seconds(hundredths: Int) -> F64 { F64(hundredths) / 100.0 }

// Returns how much of the orbit has grown, `age` seconds after the strike.
pub fn Shape.rise_at(self, age: F64) -> F64 {
  if age >= seconds(@rise) { 1.0 } else { age / seconds(@rise) }
}

// Returns the share of the orbit that's left, which starts to sink once it has risen.
pub fn Shape.fall_at(self, age: F64) -> F64 {
  halvings = max(age - seconds(@rise), 0.0) / seconds(@half_life)
  rest = F64(@rest) / 100.0
  rest + (1.0 - rest) * (-halvings).exp2()
}
