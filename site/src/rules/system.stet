// A solar system, which is a synthesizer's patch. A planet is a carrier, which is heard. A moon is
// a modulator, which wobbles the phase of whatever it orbits.
import ./fraction { Fraction }
import ./shape { Shape }
import ./speed { Speed }

// Each body has one of these names, so a system has at most six, as the classic synthesizers did.
pub table Name | label: Str | color: Literal {
  azure        | "Azure"    | "#62b6ff"
  rose         | "Rose"     | "#ff8fb8"
  jade         | "Jade"     | "#5fe0a8"
  violet       | "Violet"   | "#b99cff"
  amber        | "Amber"    | "#ffb057"
  pearl        | "Pearl"    | "#e6e9f5"
}

// A moonlet is a moon of a moon.
pub table Rank | depth: Int {
  planet       | 0
  moon         | 1
  moonlet      | 2
}

pub const widest_orbit = 50
pub type Orbit = Int where 0 <= it <= widest_orbit

// This counts moonlets too. Each one multiplies the number of overtones, and with more than three
// they couldn't all be predicted during a drag.
pub const max_moons_per_planet = 3

pub data Body {
  key name: Name,
  rank: Rank,
  speed: Speed,
  orbit: Orbit,
  shape: Shape = Shape {},
  is_muted: Bool = false,
}

// A planet's loudness, from 0 to 1, or a moon's modulation index, from 0 to 5 radians.
pub fn Body.strength(self) -> F64 {
  F64(@orbit) / if @rank == :planet { F64(widest_orbit) } else { 10.0 }
}

// Nothing carries a planet, so whether it sounds is up to the planet alone.
pub spec fn is_heard_planet(body: Body) -> Bool {
  body.rank == :planet and body.orbit > 0 and not body.is_muted
}

// The bodies are in the order of an outline: each is followed by all that orbit it.
pub type System { pub readonly bodies: List<Body> }
  // Every moon has something to orbit.
  claim @bodies.size >= 1 and @bodies[0].rank == :planet
  claim every i in 1..@bodies.size { @bodies[i].rank.depth <= @bodies[i - 1].rank.depth + 1 }

  // No two bodies share a name, so a name always finds the right one.
  claim every later in 0..@bodies.size {
    every earlier in 0..later { @bodies[earlier].name != @bodies[later].name }
  }

// Whether the body at `inner` is the one at `outer`, or one of its moons, or a moon of one of
// those.
pub spec fn System.is_in_family(self, outer: Int, inner: Int) -> Bool {
  0 <= outer <= inner < @bodies.size
    and every i in outer + 1..=inner { @bodies[i].rank.depth > @bodies[outer].rank.depth }
}

// A body sounds unless it, or something that carries it, is muted or has an orbit of zero.
pub spec fn System.sounds_at(self, at: Int) -> Bool {
  every outer, body in @bodies {
    if @is_in_family(outer, at) { body.orbit > 0 and not body.is_muted }
  }
}

// A body is hushed if it's muted, or if something that carries it is.
pub spec fn System.is_hushed_at(self, at: Int) -> Bool {
  any outer, body in @bodies { @is_in_family(outer, at) and body.is_muted }
}

// One planet, which is a pure tone.
pub fn System.new() -> System {
  System { bodies: [Body { name: :azure, rank: :planet, speed: Fraction(1), orbit: 40 }] }
}

// Returns none if the bodies aren't a system that could have been built on the page.
pub fn System.from_bodies(bodies: [Body]) -> System? {
  if (try bodies.first()).rank != :planet { return none }
  if Set.of(bodies.map(body => body.name)).size != bodies.size { return none }

  var moons = 0
  for i in 1..bodies.size {
    if bodies[i].rank.depth > bodies[i - 1].rank.depth + 1 { return none }
    moons = if bodies[i].rank == :planet { 0 } else { moons + 1 }
    if moons > max_moons_per_planet { return none }
  }

  System { bodies }
}

pub fn System.position(self, name: Name) -> Size? { @bodies.find_where(body => body.name == name) }

pub fn System.body(self, name: Name) -> Body? { @bodies[try @position(name)] }

// Returns what a body orbits, which is none for a planet.
pub fn System.parent(self, name: Name) -> Body? {
  claim every at, body in @bodies {
    if body.name == name {
      match result {
        none => body.rank == :planet
        some(parent) => parent.rank.depth + 1 == body.rank.depth
          and any outer in 0..at { @bodies[outer] == parent and @is_in_family(outer, at) }
      }
    }
  }

  at = try @position(name)
  @bodies[..at].last_where(body => body.rank.depth < @bodies[at].rank.depth)
}

pub fn System.planets(self) -> List<Body> { @bodies.filter(body => body.rank == :planet) }

pub fn System.moons(self, name: Name) -> List<Body> {
  claim every body in result { @bodies.has(body) }
  claim every outer, parent in @bodies {
    if parent.name == name {
      every at, body in @bodies {
        result.has(body) == (@is_in_family(outer, at) and body.rank.depth == parent.rank.depth + 1)
      }
    }
  }

  @bodies.filter(body => @parent(body.name)?.name == name)
}

pub fn System.is_hushed(self, body: Body) -> Bool {
  claim every at, other in @bodies {
    if other == body { result == @is_hushed_at(at) }
  }

  if body.is_muted { return true }
  parent = @parent(body.name) else return false
  @is_hushed(parent)
}

// A body that's muted, or whose orbit has shrunk to nothing, has no part in the sound, and nor have
// its moons.
pub fn System.is_sounding(self, body: Body) -> Bool {
  claim every at, other in @bodies {
    if other == body { result == @sounds_at(at) }
  }

  if body.orbit == 0 or body.is_muted { return false }
  parent = @parent(body.name) else return true
  @is_sounding(parent)
}

pub fn System.sounding(self) -> List<Body> {
  claim every body in result { @bodies.has(body) }
  claim every at, body in @bodies { result.has(body) == @sounds_at(at) }

  @bodies.filter(body => @is_sounding(body))
}

// Whether no planet sounds, though one would if nothing were muted.
pub fn System.is_silenced_by_muting(self) -> Bool {
  spec is_silent = every at, body in @bodies { body.rank != :planet or not @sounds_at(at) }
  claim result == (is_silent and any body in @bodies { body.rank == :planet and body.orbit > 0 })

  voiced = @planets().filter(planet => planet.orbit > 0)
  not voiced.is_empty() and voiced.all(planet => planet.is_muted)
}

// Several loud planets are turned down together, so that their sum stays within 1. A muted one
// still counts, or the others would swell.
pub fn System.gain(self) -> F64 {
  1.0 / max(1.0, @planets().map(planet => planet.strength()).sum())
}

// Returns the same system, but with no moon or moonlet further out than `limit`.
pub fn System.with_moons_within(self, limit: Orbit) -> System {
  claim result.bodies.size == @bodies.size
  claim every i, body in @bodies {
    is_too_wide = body.rank != :planet and body.orbit > limit
    result.bodies[i] == if is_too_wide { Body { ..body, orbit: limit } } else { body }
  }

  claim if limit > 0 {
    every at in 0..@bodies.size { result.sounds_at(at) == @sounds_at(at) }
  }

  System {
    bodies: @bodies.map(body => {
      if body.rank == :planet { body } else { Body { ..body, orbit: min(body.orbit, limit) } }
    }),
  }
}

pub fn System.can_add_planet(self) -> Bool { @unused_name() is not none }

pub fn System.can_add_moon(self, name: Name) -> Bool {
  at = @position(name) else return false
  planet = @bodies[..at + 1].find_last_where(body => body.rank == :planet)
    else panic("the first body is a planet")
  moons = @end_of_family(planet) - planet - 1
  @can_add_planet() and @bodies[at].rank != :moonlet and moons < max_moons_per_planet
}

// Returns the new planet's name, or none if there's no room.
pub fn System.add_planet(edit self) -> Name? {
  name = try @unused_name()
  @bodies.push(Body { name, rank: :planet, speed: Fraction(2), orbit: 16 })
  name
}

// Returns the new moon's name, or none if there's no room.
pub fn System.add_moon(edit self, parent: Name) -> Name? {
  if not @can_add_moon(parent) { return none }
  (name, at) = (try @unused_name(), try @position(parent))
  moon = if @bodies[at].rank == :planet {
    Body { name, rank: :moon, speed: Fraction(2), orbit: 15 }
  } else {
    Body { name, rank: :moonlet, speed: Fraction(3), orbit: 10 }
  }

  @bodies.insert(@end_of_family(at), moon)
  name
}

pub fn System.can_remove(self, name: Name) -> Bool {
  at = @position(name) else return false
  at > 0 or @end_of_family(at) < @bodies.size
}

// Removes a body and all that orbit it, unless it's the only planet.
pub fn System.remove(edit self, name: Name) {
  if not @can_remove(name) { return }
  at = @position(name) else return
  @bodies.remove_range(at, @end_of_family(at))
}

pub fn System.set_speed(edit self, name: Name, speed: Speed) {
  claim @bodies
    == (old @bodies).map(body => if body.name == name { Body { ..body, speed } } else { body })

  at = @position(name) else return
  @bodies[at].speed = speed
}

pub fn System.set_orbit(edit self, name: Name, orbit: Orbit) {
  claim @bodies
    == (old @bodies).map(body => if body.name == name { Body { ..body, orbit } } else { body })

  at = @position(name) else return
  @bodies[at].orbit = orbit
}

pub fn System.set_shape(edit self, name: Name, shape: Shape) {
  claim @bodies
    == (old @bodies).map(body => if body.name == name { Body { ..body, shape } } else { body })

  at = @position(name) else return
  @bodies[at].shape = shape
}

pub fn System.set_muted(edit self, name: Name, is_muted: Bool) {
  claim @bodies
    == (old @bodies).map(body => if body.name == name { Body { ..body, is_muted } } else { body })

  at = @position(name) else return
  @bodies[at].is_muted = is_muted
}

// Unmuting brings back exactly the system that was there, with any edits made meanwhile.
pub proof fn unmuting_loses_nothing(
  system: System,
  muted: Name,
  edited: Name,
  speed: Speed,
  orbit: Orbit,
  shape: Shape,
) {
  require every body in system.bodies {
    if body.name == muted { not body.is_muted }
  }

  claim with_mute(with_mute(system, muted, true), muted, false) == system
  claim with_mute(
    with_edits(with_mute(system, muted, true), edited, speed, orbit, shape),
    muted,
    false,
  ) == with_edits(system, edited, speed, orbit, shape)
}

// Loud planets are turned down just as far, whatever is muted.
pub proof fn muting_swells_nothing(system: System, name: Name, is_muted: Bool) {
  claim identical(with_mute(system, name, is_muted).gain(), system.gain())

  (before, after) = (system.planets(), with_mute(system, name, is_muted).planets())
  prove identical(after.map(it => it.strength()), before.map(it => it.strength()))
}

spec fn with_mute(system: System, name: Name, is_muted: Bool) -> System {
  var changed = system
  changed.set_muted(name, is_muted)
  changed
}

spec fn with_edits(system: System, name: Name, speed: Speed, orbit: Orbit, shape: Shape) -> System {
  var changed = system
  changed.set_speed(name, speed)
  changed.set_orbit(name, orbit)
  changed.set_shape(name, shape)
  changed
}

fn System.unused_name(self) -> Name? { Name.all.first_where(name => @position(name) is none) }

// Returns the position just past a body and all that orbit it.
fn System.end_of_family(self, at: Size) -> Size {
  require at < @bodies.size
  claim at < result <= @bodies.size
  claim @bodies[result - 1].rank.depth >= @bodies[at].rank.depth
  claim result == @bodies.size or @bodies[result].rank.depth <= @bodies[at].rank.depth

  var end = at + 1
  while end < @bodies.size and @bodies[end].rank.depth > @bodies[at].rank.depth { end += 1 }
  end
}
