test "a system reads back as it was written" {
  text = "jade-planet-1-40_rose-moon-7/5-30_azure-moonlet-16-0"
  expect write(known(text)) == text
}

test "a system that the page couldn't have built is refused" {
  text = each(
    "",
    "azure-moon-1-40",
    "azure-planet-1-51",
    "azure-planet-17-40",
    "azure-planet-1-40_azure-moon-1-9",
    "azure-planet-1-40_rose-moonlet-1-9",
    "azure-planet-1-40_rose-moon-1-9_jade-moon-1-9_amber-moon-1-9_pearl-moonlet-1-9",
  )
  expect parse(text) is none
}

test "a shape follows the orbit, and a body that has none gets the default" {
  text = "azure-planet-1-50_rose-moon-1-40-20-30-25_jade-moon-2-9-0-2-100"
  expect known(text).bodies.map(body => body.shape) == [
    Shape { rise: 0, half_life: 50, rest: 100 },
    Shape { rise: 20, half_life: 30, rest: 25 },
    Shape { rise: 0, half_life: 2, rest: 100 },
  ]
  expect write(known(text)) == text
}

test "an impossible shape is refused" {
  written = each(
    "101-30-25",
    "20-0-25",
    "20-1-25",
    "20-201-25",
    "20-30-101",
    "20-0.3-25",
    "-1-30-25",
    "",
    "20",
    "20-30",
    "20-30-",
    "20-30-25-0",
  )
  expect parse("azure-planet-1-40-{written}") is none
}

test "a muted body says so last, and any other isn't muted" {
  text =
    "azure-planet-1-50-muted_rose-moon-1-40-20-30-25-muted_jade-moon-2-9-0-2-100_amber-planet-2-9"
  expect known(text).bodies.map(body => body.is_muted) == [true, true, false, false]
  expect known(text).bodies[1].shape == Shape { rise: 20, half_life: 30, rest: 25 }
  expect write(known(text)) == text
}

test "a mute that's cut short, doubled or out of place is refused" {
  written = each("40-mut", "40muted", "40-muted-muted", "40-muted-20-30-25", "40-20-muted", "muted")
  expect parse("azure-planet-1-{written}") is none
}
