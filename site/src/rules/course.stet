// What's played of each body's shape. A clear note's falls are limited, so that it keeps its pitch.
import ./fraction { Fraction, is_less }
import ./instrument { Instrument }
import ./shape { Shape }
import ./system { Body, Orbit, System, is_heard_planet }

pub type Limit =
  | free
  | floor(lowest: Orbit, full: Orbit)  // The orbit falls no further than `lowest`.
  | under_root(Shape)                  // It takes the lower of its own fall and the root's.
  | with_root(Shape)                   // It takes the root's fall in place of its own.

// The rise is always that of `own`.
pub data Course { own: Shape, limit: Limit }

pub fn Course.fall_at(self, age: F64) -> F64 {
  // Whatever its own shape, a moon never sinks through its floor, nor a planet outlasts its root.
  claim if @limit is :floor(lowest, full) { not (result < F64(lowest) / F64(full)) }
  claim if @limit is :under_root(root) | :with_root(root) { not (result > root.fall_at(age)) }

  match @limit {
    :free => @own.fall_at(age)
    :floor(lowest, full) => max(@own.fall_at(age), F64(lowest) / F64(full))
    :under_root(root) => min(@own.fall_at(age), root.fall_at(age))
    :with_root(root) => root.fall_at(age)
  }
}

// Whether the fall that's played ever differs from the body's own.
pub fn Course.is_limited(self) -> Bool {
  match @limit {
    :free => false
    :floor(lowest, full) => @own.rest * full < 100 * lowest
    :under_root(root) => root.ever_falls_below(@own)
    :with_root(root) => root.ever_falls_below(@own) or @own.ever_falls_below(root)
  }
}

// Whether what's played rises or falls at all.
pub fn Course.moves(self) -> Bool {
  @own.rise > 0 or match @limit {
    :free => @own.rest < 100
    :floor(lowest, full) => @own.rest < 100 and lowest < full
    :under_root(root) => @own.rest < 100 or root.rest < 100
    :with_root(root) => root.rest < 100
  }
}

// The root is the slowest planet that sounds, with ties going to the loudest and then the first.
spec fn is_root(bodies: [Body], at: Int) -> Bool {
  0 <= at < bodies.size and is_heard_planet(bodies[at]) and every i, other in bodies {
    if is_heard_planet(other) and not is_less(bodies[at].speed, other.speed) {
      not is_less(other.speed, bodies[at].speed)
        and (other.orbit < bodies[at].orbit or (other.orbit == bodies[at].orbit and at <= i))
    }
  }
}

// Returns each body's course, in the order of the system's outline.
pub fn courses(played: Instrument) -> List<Course> {
  spec bodies = played.system.bodies
  spec is_clear = played.tone is some(heard) and heard.verdict.is_clear

  // Every body keeps its own shape, and so its rise.
  claim result.size == bodies.size
  claim every at, body in bodies { result[at].own == body.shape }

  // Only a clear note is limited.
  claim if not is_clear {
    every course in result { course.limit == :free }
  }

  // A moon has a floor at index 1.5, or at its own if that's less, just when the note leans on it.
  // The 15 is written out on purpose, as tone.stet explains.
  claim if played.leans_on_moons() returns is_leaning {
    every at, body in bodies {
      if body.rank != :planet and played.system.sounds_at(at) {
        result[at].limit == if is_leaning { :floor(min(body.orbit, 15), body.orbit) } else { :free }
      }
    }
  }

  claim if played.tone is some(heard) and heard.verdict.is_clear {
    any root_at, root in bodies {
      is_root(bodies, root_at) and every at, body in bodies {
        if is_heard_planet(body) {
          result[at].limit
            == if root.speed != heard.fundamental {
              :with_root(root.shape)
            } else if is_less(root.speed, body.speed) {
              :under_root(root.shape)
            } else {
              :free
            }
        }
      }
    }
  }

  system = played.system
  tone = played.tone else return unlimited(system)
  if not tone.verdict.is_clear { return unlimited(system) }

  root = root_of(system) else panic("a clear note has a planet that sounds")
  faded = played.faded()
  List.filled_by(system.bodies.size, at => {
    body = system.bodies[at]
    Course {
      own: body.shape,
      limit: if not system.is_sounding(body) {
        :free
      } else if body.rank == :planet {
        planet_limit(body, root, tone.fundamental)
      } else {
        moon_limit(body, faded.bodies[at].orbit)
      },
    }
  })
}

fn unlimited(system: System) -> List<Course> {
  system.bodies.map(body => Course { own: body.shape, limit: :free })
}

fn moon_limit(moon: Body, floor: Orbit) -> Limit {
  if floor > 0 { :floor(floor, moon.orbit) } else { :free }
}

fn planet_limit(planet: Body, root: Body, fundamental: Fraction) -> Limit {
  if root.speed != fundamental { return :with_root(root.shape) }
  if root.speed.is_below(planet.speed) { :under_root(root.shape) } else { :free }
}

fn root_of(system: System) -> Body? {
  claim (result is none) == every body in system.bodies { not is_heard_planet(body) }
  claim if result is some(found) {
    any at, body in system.bodies { body == found and is_root(system.bodies, at) }
  }

  var root: Body? = none
  for done, body in system.bodies {
    invariant match root {
      none => every earlier in system.bodies[..done] { not is_heard_planet(earlier) }
      some(best) => any at in 0..done {
        system.bodies[at] == best and is_root(system.bodies[..done], at)
      }
    }

    if body.rank != :planet or body.orbit == 0 or body.is_muted { continue }
    if root is some(best) and not comes_before(body, best) { continue }
    root = body
  }

  root
}

fn comes_before(planet: Body, other: Body) -> Bool {
  if other.speed.is_below(planet.speed) { return false }
  planet.speed.is_below(other.speed) or planet.orbit > other.orbit
}
