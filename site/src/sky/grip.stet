// What a drag does to a body. Pulling it in or out sizes its orbit, and winding it round clicks its
// speed through the stops, like a dial.
import math { pi, tau }
import ../rules/speed { Speed }
import ../rules/system { Body, Name, Orbit, widest_orbit }
import ./orrery { Place }
import ./point { Point }

pub const angle_per_stop = tau / 15.0

const globe_reach = 24.0
const ring_reach = 7.0

// This close to the center, the least twitch would spin the dial.
const dead_center = 12.0

// Returns the body that a press here would take hold of. A globe comes before any ring.
pub fn target(places: [Place], pointer: Point) -> Place? {
  globe = try places.min_by(place => place.position().distance_to(pointer))
  if globe.position().distance_to(pointer) <= globe_reach { return globe }

  ring = try places.min_by(place => distance_to_ring(place, pointer))
  if distance_to_ring(ring, pointer) <= ring_reach { ring } else { none }
}

fn distance_to_ring(place: Place, pointer: Point) -> F64 {
  (place.center.distance_to(pointer) - place.radius).abs()
}

// Everything is measured from where the press began, so taking hold of a body changes nothing.
pub type Grip {
  start: Place,
  start_distance: F64,
  distance: F64,
  pub readonly angle: F64,
  wound: F64 = 0.0,
}

pub fn Grip.new(place: Place, pointer: Point) -> Grip {
  distance = place.center.distance_to(pointer)
  Grip { start: place, start_distance: distance, distance, angle: place.center.angle_to(pointer) }
}

pub fn Grip.name(self) -> Name { @start.body.name }

// If the body has been changed some other way, this takes hold of it anew, where the pointer is.
pub fn Grip.resumed(self, body: Body) -> Grip {
  if body.speed == @speed() and body.orbit == @orbit() { return self }
  Grip { ..self, start: Place { ..@start, body }, start_distance: @distance, wound: 0.0 }
}

pub fn Grip.move(edit self, pointer: Point) {
  angle = @start.center.angle_to(pointer)
  turned = (angle - @angle + pi).floor_mod(tau) - pi
  (@angle, @distance) = (angle, @start.center.distance_to(pointer))

  // A jump to the far side is a pull that overshot the center, and not a wind.
  if @distance < dead_center or turned.abs() > pi / 2.0 { return }

  // The dial slips at its ends, so that it answers as soon as it's wound back.
  (lowest, highest) = @click_range()
  @wound = (@wound + turned).clamp(F64(lowest) * angle_per_stop, F64(highest) * angle_per_stop)
}

pub fn Grip.orbit(self) -> Orbit {
  steps = (@distance - @start_distance) / @start.radius_per_step
  (F64(@start.body.orbit) + steps).round().to_int_clamped(0, widest_orbit)
}

pub fn Grip.speed(self) -> Speed { speed.stepped(@start.body.speed, @clicks()) }

pub data Mark { key clicks: Int, speed: Speed, angle: F64 }

// Returns the stops near the current one, each at the angle that the pointer would reach it.
pub fn Grip.marks(self) -> List<Mark> {
  (lowest, highest) = @click_range()
  var marks = List<Mark>()
  for clicks in max(lowest, @clicks() - 4)..=min(highest, @clicks() + 4) {
    marks.push(Mark {
      clicks,
      speed: speed.stepped(@start.body.speed, clicks),
      angle: @angle - @wound + F64(clicks) * angle_per_stop,
    })
  }

  marks
}

fn Grip.clicks(self) -> Int { (@wound / angle_per_stop).round().to_int_clamped() }

fn Grip.click_range(self) -> (Int, Int) {
  first = @start.body.speed
  (
    -speed.stops.count(stop => stop.is_below(first)),
    speed.stops.count(stop => first.is_below(stop)),
  )
}
