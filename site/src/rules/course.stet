// What's played of each body's shape. A clear note's falls are limited, so that it keeps its pitch.
import ./fraction { Fraction }
import ./instrument { Instrument }
import ./shape { Shape }
import ./system { Body, Orbit, System }
import ./tone { widest_judged_orbit }

pub type Limit =
  | free
  | floor(lowest: Orbit, full: Orbit)  // The orbit falls no further than `lowest`.
  | under_root(Shape)                  // It takes the lower of its own fall and the root's.
  | with_root(Shape)                   // It takes the root's fall in place of its own.

// The rise is always that of `own`.
pub data Course { own: Shape, limit: Limit }

pub fn Course.fall_at(self, age: F64) -> F64 {
  match @limit {
    :free => @own.fall_at(age)
    :floor(lowest, full) => max(@own.fall_at(age), F64(lowest) / F64(full))
    :under_root(root) => min(@own.fall_at(age), root.fall_at(age))
    :with_root(root) => root.fall_at(age)
  }
}

// Whether the fall that's played ever differs from the body's own.
pub fn Course.is_limited(self) -> Bool {
  match @limit {
    :free => false
    :floor(lowest, full) => @own.rest * full < 100 * lowest
    :under_root(root) => root.ever_falls_below(@own)
    :with_root(root) => root.ever_falls_below(@own) or @own.ever_falls_below(root)
  }
}

// Whether what's played rises or falls at all.
pub fn Course.moves(self) -> Bool {
  @own.rise > 0 or match @limit {
    :free => @own.rest < 100
    :floor(lowest, full) => @own.rest < 100 and lowest < full
    :under_root(root) => @own.rest < 100 or root.rest < 100
    :with_root(root) => root.rest < 100
  }
}

// Returns each body's course, in the order of the system's outline.
pub fn courses(played: Instrument) -> List<Course> {
  system = played.system
  tone = played.tone else return unlimited(system)
  if not tone.verdict.is_clear { return unlimited(system) }

  root = root_of(system) else panic("a clear note has a planet that sounds")
  is_leaning = played.leans_on_moons()
  system.bodies.map(body => Course {
    own: body.shape,
    limit: if not system.is_sounding(body) {
      :free
    } else if body.rank == :planet {
      planet_limit(body, root, tone.fundamental)
    } else if is_leaning {
      :floor(min(body.orbit, widest_judged_orbit), body.orbit)
    } else {
      :free
    },
  })
}

fn unlimited(system: System) -> List<Course> {
  system.bodies.map(body => Course { own: body.shape, limit: :free })
}

fn planet_limit(planet: Body, root: Body, fundamental: Fraction) -> Limit {
  if root.speed != fundamental { return :with_root(root.shape) }
  if root.speed.is_below(planet.speed) { :under_root(root.shape) } else { :free }
}

// The root is the slowest planet that sounds, with ties going to the loudest and then the first.
fn root_of(system: System) -> Body? {
  var root: Body? = none
  for body in system.bodies {
    if body.rank != :planet or body.orbit == 0 { continue }
    if root is some(best) and not comes_before(body, best) { continue }
    root = body
  }

  root
}

fn comes_before(planet: Body, other: Body) -> Bool {
  if planet.speed == other.speed {
    planet.orbit > other.orbit
  } else {
    planet.speed.is_below(other.speed)
  }
}
