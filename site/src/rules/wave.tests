// The wave that a system makes, written as plainly as its formula, to test the prediction against.
import math { tau }
import ./system { Body, System }

// Returns the wave's height once a body of speed 1 has made this many turns.
pub fn height(system: System, turns: F64) -> F64 {
  system.gain() * system.planets().sum(planet => swing(system, planet, turns))
}

fn swing(system: System, body: Body, turns: F64) -> F64 {
  wobble = system.moons(body.name).sum(moon => swing(system, moon, turns))
  body.strength() * (tau * body.speed.to_float() * turns + wobble).sin()
}
