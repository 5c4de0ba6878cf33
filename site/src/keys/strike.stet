// A note as the page knows it, timed by the page's clock.
import ../audio/envelope { Envelope, Touch }
import ../rules/shape { seconds }

// `held` is how long its key was down, once that has come up.
pub data Strike { note: Int, touch: Touch, pressed: MonotonicTime, held: Duration? = none }

// Its age is in whole hundredths of a second, so that a chart is for just the time that it gives.
pub fn Strike.envelope(self, now: MonotonicTime) -> Envelope {
  age = seconds((now - @pressed).ms() / 10)
  held = @held else return Envelope.held_for(@touch, age)
  down = min(F64(held.ms()) / 1000.0, age)
  var envelope = Envelope.held_for(@touch, down)
  envelope.release()
  envelope.advance(age - down)
  envelope
}
