// The wave that a system makes, written as plainly as its formula, to test the prediction against.
// It calls none of System's methods, so that a mistake in one isn't made on both sides.
import math { tau }
import ./system { Body, System }

// Returns the wave's height once a body of speed 1 has made this many turns.
pub fn height(system: System, turns: F64) -> F64 { height_with(system, turns, index => index) }

// `faded` gives what each moon's index has become.
pub fn height_with(system: System, turns: F64, faded: fn(F64) -> F64) -> F64 {
  height_at(system, turns, body => if body.rank == :planet {
    F64(body.orbit) / 50.0
  } else {
    faded(F64(body.orbit) / 10.0)
  })
}

// `size` gives what each planet's loudness and each moon's index has become.
pub fn height_at(system: System, turns: F64, size: fn(Body) -> F64) -> F64 {
  var total = 0.0, loudness = 0.0
  for at, body in system.bodies {
    if body.rank != :planet { continue }
    if not body.is_muted { total += size(body) * swing(system.bodies, at, turns, size) }
    loudness += F64(body.orbit) / 50.0
  }

  if loudness > 1.0 { total / loudness } else { total }
}

fn swing(bodies: [Body], at: Int, turns: F64, size: fn(Body) -> F64) -> F64 {
  body = bodies[at]
  var wobble = 0.0
  for next in at + 1..bodies.size {
    levels_down = bodies[next].rank.depth - body.rank.depth
    if levels_down <= 0 { break }
    if levels_down == 1 and not bodies[next].is_muted {
      wobble += size(bodies[next]) * swing(bodies, next, turns, size)
    }
  }

  (tau * turns * F64(body.speed.top) / F64(body.speed.bottom) + wobble).sin()
}
