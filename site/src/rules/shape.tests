test "an orbit grows evenly, and then halves the gap to its rest every half-life" {
  shape = Shape { rise: 20, half_life: 30, rest: 25 }
  (age, rise, fall) = each(
    (0.0, 0.0, 1.0),
    (0.05, 0.25, 1.0),
    (0.1, 0.5, 1.0),
    (0.2, 1.0, 1.0),
    (0.5, 1.0, 0.625),
    (0.8, 1.0, 0.4375),
    (3600.0, 1.0, 0.25),
  )
  expect shape.rise_at(age).is_near(rise, 1e-12) and shape.fall_at(age).is_near(fall, 1e-12)
}

test "the default shape is exactly full at every age" {
  age = each(0.0, 0.001, 0.5, 3600.0)
  expect Shape {}.rise_at(age) == 1.0 and Shape {}.fall_at(age) == 1.0
}
