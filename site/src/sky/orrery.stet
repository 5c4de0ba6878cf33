// Where each body is in the sky. The sun is at the origin.
import math { pi, tau }
import ../rules/system { Body, Name, Rank, System }
import ./point { Point }

// The sky shows at least this far from the sun in each direction.
pub const horizon = 220.0

// The bodies keep their true ratios, but go thousands of times slower than the sound does.
const seconds_per_turn = 24.0

// The radius of an orbit of nothing, and what each step adds to it.
table ring_scale(rank: Rank) -> (F64, F64) {
  :planet  => (46.0, 1.4)
  :moon    => (22.0, 1.5)
  :moonlet => (16.0, 1.0)
}

pub data Orrery { angles: [F64; 6] = [-0.6, 0.5, 0.9, 2.6, 1.4, 4.0], zoom: F64 }

// A body and its orbit.
pub data Place { body: Body, center: Point, radius: F64, radius_per_step: F64, angle: F64 }

pub fn Place.position(self) -> Point { @center.toward(@angle, @radius) }

pub fn Orrery.new(system: System) -> Orrery { Orrery { zoom: zoom_to_fit(system) } }

pub fn Orrery.turn(edit self, system: System, seconds: F64) {
  for body in system.bodies {
    edit angle = @angles[Int(body.name)]
    angle = (angle + tau * body.speed.to_float() * seconds / seconds_per_turn).floor_mod(tau)
  }
}

pub fn Orrery.ease_zoom(edit self, system: System, seconds: F64) {
  gap = zoom_to_fit(system) - @zoom
  if gap.abs() > 0.001 { @zoom += gap * min(4.0 * seconds, 1.0) }
}

fn zoom_to_fit(system: System) -> F64 {
  min(1.4, (horizon - 14.0) / reach(system, system.planets()))
}

fn reach(system: System, bodies: [Body]) -> F64 {
  var furthest = 0.0
  for body in bodies {
    furthest = max(furthest, ring_radius(body) + reach(system, system.moons(body.name)))
  }

  furthest
}

fn ring_radius(body: Body) -> F64 {
  (least, step) = ring_scale(body.rank)
  least + step * F64(body.orbit)
}

pub fn Orrery.places(self, system: System) -> List<Place> {
  // In an outline, a body orbits the latest one that's a level above it.
  var centers = [Point {}; 4], places = List<Place>()
  for body in system.bodies {
    place = Place {
      body,
      center: centers[body.rank.depth],
      radius: ring_radius(body) * @zoom,
      radius_per_step: ring_scale(body.rank).1 * @zoom,
      angle: @angles[Int(body.name)],
    }

    centers[body.rank.depth + 1] = place.position()
    places.push(place)
  }

  places
}

// Returns the outline of each body's trail, which narrows to nothing behind it.
pub fn Orrery.trails(self, system: System) -> List<List<Point>> {
  var fastest = 2.5
  for body in system.bodies { fastest = max(fastest, body.speed.to_float()) }

  var past = copy self, paths = system.bodies.map(_ => List<Point>())
  for _ in 0..72 {
    for i, place in past.places(system) { paths[i].push(place.position()) }
    past.turn(system, -seconds_per_turn / fastest / 36.0)
  }

  paths.map(path => tapered(path))
}

fn tapered(path: [Point]) -> List<Point> {
  var left = List<Point>(), right = List<Point>()
  for i in 0..path.size - 1 {
    across = path[i].angle_to(path[i + 1]) + pi / 2.0
    half_width = 1.8 * (1.0 - F64(i + 2) / F64(path.size))
    left.push(path[i].toward(across, half_width))
    right.push(path[i].toward(across, -half_width))
  }

  left + right.reversed()
}
