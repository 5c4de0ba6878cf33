test "an orbit grows evenly, and then halves the gap to its rest every half-life" {
  shape = Shape { rise: 20, half_life: 30, rest: 25 }
  (age, rise, fall) = each(
    (0.0, 0.0, 1.0),
    (0.05, 0.25, 1.0),
    (0.1, 0.5, 1.0),
    (0.2, 1.0, 1.0),
    (0.5, 1.0, 0.625),
    (0.8, 1.0, 0.4375),
    (3600.0, 1.0, 0.25),
  )
  expect shape.rise_at(age).is_near(rise, 1e-12) and shape.fall_at(age).is_near(fall, 1e-12)
}

test "the default shape is exactly full at every age" {
  age = each(0.0, 0.001, 0.5, 3600.0)
  expect Shape {}.rise_at(age) == 1.0 and Shape {}.fall_at(age) == 1.0
}

fn is_seen_below(one: Shape, other: Shape) -> Bool {
  // A dip just after a rise can be over in two milliseconds. The falls are compared by their gaps,
  // which can still be told apart when they're tiny.
  for step in 0..2000 {
    age = if step < 1500 { F64(step) / 1000.0 } else { F64(step - 1470) / 20.0 }
    if F64(one.rest - other.rest) + gap(one, age) < gap(other, age) * (1.0 - 1e-9) { return true }
  }

  false
}

fn gap(shape: Shape, age: F64) -> F64 {
  F64(100 - shape.rest) * 0.5.pow(max(100.0 * age - F64(shape.rise), 0.0) / F64(shape.half_life))
}

test "one fall is said to go below another just when it's seen to" {
  set_time_limit(120s)
  var shapes = List<Shape>()
  for rise in [0, 10, 100] {
    for half_life in [4, 20, 50, 200] {
      for rest in [0, 1, 30, 80, 100] { shapes.push(Shape { rise, half_life, rest }) }
    }
  }

  for one in shapes {
    for other in shapes {
      expect one.ever_falls_below(other) == is_seen_below(one, other)
    }
  }
}
