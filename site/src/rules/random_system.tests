// Systems of every shape, for tests that sweep through many.
import random
import ./instrument { Instrument }
import ./shape { Shape }
import ./speed
import ./system { System }

// Returns a system of `size` bodies that all sound, with speeds from the dial.
pub fn draw(edit dice: random.Rng, size: Int) -> System {
  var drawn = System()
  while drawn.bodies.size < size {
    parent = drawn.bodies[dice.below(drawn.bodies.size)].name
    _ = if dice.below(3) == 0 { drawn.add_planet() } else { drawn.add_moon(parent) }
  }

  for body in copy drawn.bodies {
    drawn.set_speed(body.name, speed.stops[dice.below(speed.stops.size)])
    drawn.set_orbit(body.name, 1 + dice.below(50))
  }

  drawn
}

pub fn draw_clear_note(edit dice: random.Rng, size: Int) -> Instrument {
  loop {
    drawn = Instrument(draw(edit dice, size))
    if drawn.tone is some(tone) and tone.verdict.is_clear { return drawn }
  }
}

// Returns the system with a shape for each body. Many are at the ends of their ranges.
pub fn with_shapes(edit dice: random.Rng, system: System) -> System {
  var shaped = copy system
  for body in system.bodies {
    shaped.set_shape(body.name, Shape {
      rise: [0, 0, 1 + dice.below(20), 1 + dice.below(100)][dice.below(4)],
      half_life: [2, 2 + dice.below(30), 2 + dice.below(199)][dice.below(3)],
      rest: [0, dice.below(100), 100][dice.below(3)],
    })
  }

  shaped
}

// Returns the system with at least one body muted, and at least one planet that isn't.
pub fn with_mutes(edit dice: random.Rng, system: System) -> System {
  require system.bodies.size >= 2

  loop {
    var muted = copy system
    for body in system.bodies { muted.set_muted(body.name, dice.below(3) == 0) }
    if muted != system and muted.planets().any(planet => not planet.is_muted) { return muted }
  }
}
