// How fast a body goes round, as a multiple of the key's frequency before any retuning.
import ./fraction { Fraction }

// From 1/8 to 16, in steps no finer than hundredths.
pub type Speed = Fraction
  where it.bottom <= 100 and it.top <= 16 * it.bottom and it.bottom <= 8 * it.top

// The speeds that a drag clicks through. They're the simple ratios, which make notes, and enough
// awkward ones between them to make bells. Any other speed can be typed.
pub const stops: List<Speed> = read_stops("""
  1/8 1/6 1/5 1/4 1/3 2/5 1/2 3/5 2/3 5/7 3/4 8/9 1 9/8 5/4 4/3 7/5 3/2 8/5 5/3 7/4
  2 9/4 7/3 5/2 11/4 3 22/7 7/2 4 9/2 5 11/2 6 7 8 9 10 11 12 13 14 15 16
  """)

fn read_stops(text: Str) -> List<Speed> {
  text.words().list().map(word => parse(word) else panic("each stop is a speed"))
}

pub fn parse(text: Str) -> Speed? {
  // A speed that's too fine or too far out is refused, and never rounded to one that fits.
  claim if result is some(found) { fraction.is_readable(text) and fraction.spells(text, found) }

  // No other is refused.
  claim if fraction.parse(text) is some(typed) {
    (result is not none)
      == (typed.bottom <= 100 and typed.top <= 16 * typed.bottom and typed.bottom <= 8 * typed.top)
  }

  Speed.of(try fraction.parse(text))
}

// Returns the stop that's `count` stops faster, or slower if that's negative. It halts at the ends.
pub fn stepped(from: Speed, count: Int) -> Speed {
  if count == 0 { return from }
  position = if count > 0 {
    stops.count(stop => not from.is_below(stop)) + count - 1
  } else {
    stops.count(stop => stop.is_below(from)) + count
  }

  stops[position.clamp(0, stops.size - 1)]
}
