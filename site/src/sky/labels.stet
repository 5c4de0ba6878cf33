// Finds room for each body's label, clear of the sun, the bodies and the other labels.
import math { tau }
import ../rules/system { Body, Rank }
import ./orrery { Place, horizon }
import ./point { Point }

pub table globe_radius(rank: Rank) -> F64 {
  :planet  => 14.0
  :moon    => 9.5
  :moonlet => 6.5
}

const sun_radius = 22.0

// A label tries every direction with each of these in turn. The first number is its gap from its
// own globe. The second is the room that it leaves round the others, so as not to be taken for
// theirs.
const spacings = [
  (4.0, 9.0), (4.0, 4.0), (12.0, 4.0), (12.0, 0.0), (22.0, 0.0), (34.0, 0.0), (48.0, 0.0),
  (70.0, 0.0),
]

const directions = 48

// `across` and `down` are from the middle to the edges.
data Area { middle: Point, across: F64, down: F64 }

fn Area.overlaps(self, other: Area) -> Bool {
  (@middle.x - other.middle.x).abs() < @across + other.across
    and (@middle.y - other.middle.y).abs() < @down + other.down
}

fn Area.is_in_sky(self) -> Bool {
  @middle.x.abs() + @across <= horizon and @middle.y.abs() + @down <= horizon
}

fn square(middle: Point, radius: F64) -> Area { Area { middle, across: radius, down: radius } }

pub fn text(body: Body) -> Text { "×{body.speed.written()}" }

// Returns the middle of each place's label.
pub fn arrange(places: [Place]) -> List<Point> {
  var taken: List<Area> = [square(Point {}, sun_radius)], middles = List<Point>()
  for place in places {
    found = find_room(place, places, taken)
    middles.push(found.middle)
    taken.push(found)
  }

  middles
}

fn find_room(place: Place, places: [Place], taken: [Area]) -> Area {
  // A label would rather be inside its ring, away from any moons, unless the ring is too small.
  wanted = place.angle + if place.body.rank == :moonlet { 0.0 } else { 2.4 }

  // These are sky.css's sizes, and the widths allow for a broad font and for its outline.
  font_size = if place.body.rank == :moonlet { 11.0 } else { 13.0 }
  across = 0.34 * font_size * F64(text(place.body).char_count()) + 1.5
  label = Area { middle: place.position(), across, down: 0.6 * font_size + 1.5 }

  size = globe_radius(place.body.rank)
  for (gap, room) in spacings {
    obstacles = taken + places
      .filter(other => other.body.name != place.body.name)
      .map(other => square(other.position(), globe_radius(other.body.rank) + 1.0 + room))
    for attempt in 0..directions {
      steps = if attempt % 2 == 0 { attempt / 2 } else { -(attempt + 1) / 2 }
      tried = label.moved_out(wanted + tau * F64(steps) / F64(directions), size + gap)
      if tried.is_in_sky() and not obstacles.any(other => other.overlaps(tried)) { return tried }
    }
  }

  label.moved_out(wanted, size + spacings[0].0)
}

// Moves it in one direction, until its nearest edge is `clearance` from where its middle was.
fn Area.moved_out(self, angle: F64, clearance: F64) -> Area {
  distance = min((@across + clearance) / angle.cos().abs(), (@down + clearance) / angle.sin().abs())
  Area { ..self, middle: @middle.toward(angle, distance) }
}
