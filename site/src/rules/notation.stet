// A system as a short text that's safe in an address, such as "azure-planet-1-40_rose-moon-7/5-30".
// Each body has its name, rank, speed and orbit. Unless its shape is the default, its rise,
// half-life and rest come next, as in "rose-moon-1-40-20-30-25". A muted body ends in "-muted".
import ./shape { HalfLife, Rest, Rise, Shape }
import ./speed
import ./system { Body, Name, Orbit, Rank, System }

const muted_mark = "-muted"

pub fn write(system: System) -> Text { system.bodies.map(body => write_body(body)).join("_") }

fn write_body(body: Body) -> Text {
  var text = "{body.name.name}-{body.rank.name}-{body.speed.written()}-{body.orbit}"
  if body.shape != Shape {} {
    text += "-{body.shape.rise}-{body.shape.half_life}-{body.shape.rest}"
  }

  if body.is_muted { text += muted_mark }
  text
}

pub fn parse(text: Str) -> System? {
  var bodies = List<Body>()
  for part in text.split('_') { bodies.push(try parse_body(part)) }
  System.from_bodies(bodies)
}

// This is for a system that's written in the source.
pub fn known(text: Str) -> System { parse(text) else panic("the system is miswritten") }

fn parse_body(text: Str) -> Body? {
  parts = (text.strip_suffix(muted_mark) else text).split('-').list()
  [name, rank, speed_text, orbit, ..] = parts else return none
  Body {
    name: try Name.from_name(name),
    rank: try Rank.from_name(rank),
    speed: try speed.parse(speed_text),
    orbit: try Orbit.of(try orbit.parse_digits(10)),
    shape: try parse_shape(parts[4..]),
    is_muted: text.ends_with(muted_mark),
  }
}

fn parse_shape(parts: [Str]) -> Shape? {
  if parts.is_empty() { return Shape {} }
  [rise, half_life, rest] = parts else return none
  Shape {
    rise: try Rise.of(try rise.parse_digits(10)),
    half_life: try HalfLife.of(try half_life.parse_digits(10)),
    rest: try Rest.of(try rest.parse_digits(10)),
  }
}
