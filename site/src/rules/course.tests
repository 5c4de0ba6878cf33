import ./notation

// Returns each body's fall as a percentage, with a star if it's said to be limited.
fn falls(text: Str, age: F64) -> Text {
  courses(Instrument(notation.known(text)))
    .map(it => "{(100.0 * it.fall_at(age)).to_fixed(0)}{if it.is_limited() { "*" } else { "" }}")
    .join(" ")
}

test "in a note that leans on its moons, no fall takes an index below 1.5 or lowers a smaller one" {
  expect falls("azure-planet-3-45_rose-moon-2-20-0-10-0", 3.0) == "100 75*"
  expect falls("azure-planet-3-45_rose-moon-2-20-0-10-75", 3.0) == "100 75"
  expect falls("azure-planet-3-45_rose-moon-2-20-0-10-74", 3.0) == "100 75*"
  expect falls("azure-planet-3-45_rose-moon-2-10-0-10-99", 3.0) == "100 100*"
  expect falls("azure-planet-3-45_rose-moon-2-20_jade-moonlet-2-30-0-10-0", 3.0) == "100 100 50*"

  // This one's planet is a clear note by itself.
  expect falls("azure-planet-1-45_rose-moon-2-20-0-10-0", 3.0) == "100 0"
}

test "a planet may fall faster than a root at the fundamental, but not outlast it" {
  expect falls("azure-planet-1-20_rose-planet-2-20-0-50-0", 1.0) == "100 25"
  expect falls("azure-planet-1-20-0-50-0_rose-planet-2-20", 1.0) == "25 25*"

  // These two falls cross.
  crossing = "azure-planet-1-20-0-100-0_rose-planet-2-20-0-2-40"
  expect falls(crossing, 1.0) == "50 40*" and falls(crossing, 2.0) == "25 25*"
}

test "every planet takes the fall of a root that isn't the fundamental" {
  expect falls("azure-planet-2-15-0-100-0_rose-planet-3-15-0-10-0_jade-planet-4-15", 1.0)
    == "50 50* 50*"
  expect falls("azure-planet-2-15_rose-planet-3-15-0-10-0_jade-planet-4-15-30-9-100", 1.0)
    == "100 100* 100"
}

test "the root is the slowest planet that sounds, then the loudest, and then the first" {
  (planets, expected) = each(
    ("azure-planet-1-0-0-100-0_rose-planet-1-20-0-50-0", "50 25 25*"),
    ("azure-planet-1-20-0-100-0_rose-planet-1-21-0-50-0", "50 25 25*"),
    ("azure-planet-1-20-0-100-0_rose-planet-1-20-0-50-0", "50 25 50*"),
    ("azure-planet-1-20_rose-planet-1-21-0-50-0", "100 25 25*"),
    ("azure-planet-3-30-0-100-0_rose-planet-1-20-0-50-0", "25* 25 25*"),
  )
  expect falls("{planets}_jade-planet-2-20", 1.0) == expected
}

test "a cluster's falls are obeyed, and a silent body isn't limited" {
  expect falls("azure-planet-1-20-0-50-0_rose-planet-141/100-20", 1.0) == "25 100"
  expect falls("azure-planet-1-50_rose-moon-7/5-46-0-50-0", 1.0) == "100 25"
  expect falls("azure-planet-3-45_rose-moon-2-20_jade-planet-4-0_amber-moon-1-9-0-50-0", 1.0)
    == "100 100 100 25"
  expect falls("azure-planet-1-0-0-50-0", 1.0) == "25"
}

test "a muted planet is no root, and a note can come to lean on the moons that are left" {
  falling = Shape { rest: 0 }
  next_root = notation.known("azure-planet-1-30-muted_rose-planet-1-10-0-50-0_jade-planet-2-10")
  expect courses(Instrument(next_root))[2].limit == :under_root(falling)

  var clarinet = notation.known("azure-planet-3-30_rose-moon-2-20-0-50-0_jade-planet-1-20")
  expect courses(Instrument(clarinet))[1].limit == :free
  clarinet.set_muted(:jade, true)
  expect courses(Instrument(clarinet))[1].limit == :floor(15, 20)
}
