import ./notation

const two_planets = "azure-planet-1-40_rose-moon-2-20_jade-moonlet-3-10_violet-planet-2-20"

fn outline(system: System) -> Text {
  system.bodies.map(body => ">".repeat(body.rank.depth) + body.name.name).join(" ")
}

test "a new moon joins the family of the body that it orbits" {
  var system = notation.known(two_planets)
  expect system.add_moon(:azure) == Name.amber
  expect outline(system) == "azure >rose >>jade >amber violet"
  expect system.moons(:azure).map(moon => moon.name) == [:rose, :amber]
}

test "a moonlet has no moons, a planet has three, and a system has six bodies" {
  var system = notation.known(two_planets)
  expect system.add_moon(:jade) is none
  expect system.add_moon(:rose) == Name.amber
  expect system.add_moon(:azure) is none
  expect system.add_moon(:violet) == Name.pearl
  expect system.add_moon(:violet) is none
  expect system.add_planet() is none
  expect outline(system) == "azure >rose >>jade >>amber violet >pearl"
}

test "a body takes its moons with it, and the last planet stays" {
  var system = notation.known(two_planets)
  system.remove(:azure)
  expect outline(system) == "violet"
  system.remove(:violet)
  expect outline(system) == "violet"
}

test "an orbit of nothing silences a body and its moons" {
  var system = notation.known(two_planets)
  system.set_orbit(:rose, 0)
  expect system.bodies.map(body => system.is_sounding(body)) == [true, false, false, true]
}

test "a silent body doesn't silence the ones beside it" {
  system = notation.known(
    "azure-planet-1-40_rose-moon-2-0_jade-moon-3-1_violet-moonlet-4-1"
      + "_amber-planet-5-0_pearl-moon-6-9"
  )
  expect system.sounding().map(body => body.name) == [:azure, :jade, :violet]
}

test "a muted body silences what it carries, and nothing beside or above it" {
  var system = notation.known(two_planets)
  system.set_muted(:rose, true)
  expect system.sounding().map(body => body.name) == [:azure, :violet]
  system.set_muted(:azure, true)
  system.set_muted(:rose, false)
  expect system.sounding().map(body => body.name) == [:violet]
}

type Edit =
  | add_planet
  | add_moon(Name)
  | remove(Name)
  | resize(Name, Orbit)
  | reshape(Name, Shape)
  | mute(Name, Bool)

fn make(edit system: System, change: Edit) {
  match change {
    :add_planet => _ = system.add_planet()
    :add_moon(name) => _ = system.add_moon(name)
    :remove(name) => system.remove(name)
    :resize(name, orbit) => system.set_orbit(name, orbit)
    :reshape(name, shape) => system.set_shape(name, shape)
    :mute(name, is_muted) => system.set_muted(name, is_muted)
  }
}

test "whatever can be built can be written down and read back" (edits: List<Edit>) {
  var system = System()
  for change in edits {
    make(edit system, change)
    expect notation.parse(notation.write(system)) == system
  }
}

test "unmuting gives the system that the other edits would have made" (edits: List<Edit>) {
  var system = notation.known(two_planets), never_muted = notation.known(two_planets)
  for change in edits {
    make(edit system, change)
    if change is not :mute(_, _) { make(edit never_muted, change) }
  }

  for name in Name.all { system.set_muted(name, false) }
  expect system == never_muted
}
