// How a note rises and dies away. The moons' pull follows the envelope as the loudness does, so a
// note grows mellower as it fades, like a real instrument. A struck note's pull stops at the floor
// that its patch gives each moon.

// A note rises for `attack` seconds. It then loses `decay` nepers a second while its key is down,
// and `release` after that.
pub table Touch | label: Str | attack: F64 | decay: F64 | release: F64 {
  steady        | "Steady"   | 0.01        | 0.0        | 25.0
  blown         | "Blown"    | 0.11        | 0.0        | 14.0
  struck        | "Struck"   | 0.002       | 0.9        | 2.2
}

// A key counts as having been down for at least this many seconds.
const shortest_press = 0.03

// A note that has faded to this level is over.
pub const faintest_level = 0.001

type Stage = rising | held | released

// `age` is the number of seconds since the strike.
pub type Envelope {
  pub readonly touch: Touch,
  stage: Stage = :rising,
  pub readonly level: F64 = 0.0,
  pub readonly age: F64 = 0.0,
}

pub fn Envelope.new(touch: Touch) -> Envelope { Envelope { touch } }

// Returns the envelope of a note whose key has been down for this long.
pub fn Envelope.held_for(touch: Touch, seconds: F64) -> Envelope {
  var envelope = Envelope(touch)
  envelope.advance(min(seconds, touch.attack))
  if seconds > touch.attack { envelope.advance(seconds - touch.attack) }
  envelope
}

pub fn Envelope.release(edit self) {
  // A key can come up before its first block of sound, and should still be heard.
  if @stage == :rising {
    @level = max(@level, min(shortest_press / @touch.attack, 1.0))
  }

  @stage = :released
}

pub fn Envelope.advance(edit self, seconds: F64) {
  @age += seconds
  match @stage {
    :rising => {
      @level = min(@level + seconds / @touch.attack, 1.0)
      if @level == 1.0 { @stage = :held }
    }
    :held => @level *= (-@touch.decay * seconds).exp()
    :released => @level *= (-@touch.release * seconds).exp()
  }
}

pub fn Envelope.is_released(self) -> Bool { @stage == :released }
pub fn Envelope.is_over(self) -> Bool { @stage != :rising and @level < faintest_level }
