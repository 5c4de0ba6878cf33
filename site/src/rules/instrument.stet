// A system with its tone and its tuning. The sound and the chart are both made from one of these,
// so neither can be handed a tuning that belongs to something else.
import ./fraction { Fraction }
import ./system { System }
import ./tone { Tone, analyze, judged_system_keeps_the_pitch, widest_judged_orbit }

// `tone` is none if the system is silent.
pub type Instrument {
  pub readonly system: System,
  pub readonly may_retune: Bool,
  pub readonly tone: Tone?,
  pub readonly tuning: Fraction,
}
  claim if analyze(@system) returns found { @tone == found }

  // With the switch on, a clear note's fundamental is put on the key. Nothing else is retuned.
  claim if @may_retune and @tone is some(heard) and heard.verdict.is_clear {
    @tuning.top * heard.fundamental.top == @tuning.bottom * heard.fundamental.bottom
  } else {
    @tuning.top == @tuning.bottom
  }

pub fn Instrument.new(system: System, may_retune: Bool = true) -> Instrument {
  claim result.system == system and result.may_retune == may_retune

  found = analyze(system)
  Instrument {
    system,
    may_retune,
    tuning: found?.tuning(may_retune) else fraction.one,
    tone: found,
  }
}

// Returns the frequency that a speed is played at, as a multiple of the key's.
pub fn Instrument.tuned(self, speed: Fraction) -> Fraction {
  claim result.top * (speed.bottom * @tuning.bottom) == (speed.top * @tuning.top) * result.bottom

  speed.times(@tuning)
}

// A clear note leans on its moons unless its planets alone would be a clear note with the same
// fundamental.
pub fn Instrument.leans_on_moons(self) -> Bool {
  whole = @tone else return false
  if not whole.verdict.is_clear { return false }
  planets =
    analyze(@system.with_moons_within(0)) else panic("a clear note has a planet that sounds")
  not planets.verdict.is_clear or planets.fundamental != whole.fundamental
}

// Returns the system that a struck note fades toward. A moon's orbit there is its floor, which is
// worked out nowhere else. `Limit.floor` holds the moon's fall to it with any touch, and
// `Operator.floor` holds the fall and the touch together to it with Struck.
pub fn Instrument.faded(self) -> System {
  // A clear note ends as a clear note, with the fundamental that it began with.
  claim if analyze(@system) returns some(whole)
      and whole.verdict.is_clear
      and analyze(result) returns found {
    found is some(ending) and ending.verdict.is_clear and ending.fundamental == whole.fundamental
  }

  proof judged_system_keeps_the_pitch(@system)
  @system.with_moons_within(if @leans_on_moons() { widest_judged_orbit } else { 0 })
}
