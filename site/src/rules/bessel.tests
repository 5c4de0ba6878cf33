fn j(order: Int, x: F64) -> F64 { orders(x).first_where(pair => pair.0 == order)?.1 else 0.0 }

test "the values match published tables" {
  (order, x, expected) = each(
    (0, 0.0, 1.0),
    (1, 0.1, 0.0499375260),
    (0, 1.0, 0.7651976866),
    (1, 1.0, 0.4400505857),
    (-1, 1.0, -0.4400505857),
    (1, -1.0, -0.4400505857),
    (-2, -1.0, 0.1149034849),
    (0, 5.0, -0.1775967713),
    (5, 5.0, 0.2611405461),
    (0, 50.0, 0.0558123277),
    (50, 50.0, 0.1214090219),
  )
  expect j(order, x).is_near(expected, 1e-7)
}

test "a wobble moves energy into the sidebands, and adds none" (quarters: u8) {
  energy = orders(F64(quarters) / 4.0).sum(pair => pair.1 * pair.1)
  expect energy.is_near(1.0, 1e-6)
}

test "an index that has all but fallen away leaves the wave alone" {
  x = 0.5.pow(F64(each(20, 29, 30, 100, 200, 1070))) * each(1.0, -1.0)
  expect j(0, x).is_near(1.0, 1e-9) and j(1, x).is_near(x / 2.0, 1e-9)
}
