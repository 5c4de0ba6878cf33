// A system as a short text that's safe in an address, such as "azure-planet-1-40_rose-moon-7/5-30".
// Each body has its name, rank, speed and orbit.
import ./speed
import ./system { Body, Name, Orbit, Rank, System }

pub fn write(system: System) -> Text {
  system.bodies
    .map(body => "{body.name.name}-{body.rank.name}-{body.speed.written()}-{body.orbit}")
    .join("_")
}

pub fn parse(text: Str) -> System? {
  var bodies = List<Body>()
  for part in text.split('_') { bodies.push(try parse_body(part)) }
  System.from_bodies(bodies)
}

// This is for a system that's written in the source.
pub fn known(text: Str) -> System { parse(text) else panic("the system is miswritten") }

fn parse_body(text: Str) -> Body? {
  [name, rank, speed_text, orbit] = text.split('-').list() else return none
  Body {
    name: try Name.from_name(name),
    rank: try Rank.from_name(rank),
    speed: try speed.parse(speed_text),
    orbit: try Orbit.of(try orbit.parse_digits(10)),
  }
}
