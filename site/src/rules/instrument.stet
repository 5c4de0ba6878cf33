// A system with its tone and its tuning. The sound and the chart are both made from one of these,
// so neither can be handed a tuning that belongs to something else.
import ./fraction { Fraction }
import ./system { System }
import ./tone { Tone, analyze }

// `tone` is none if the system is silent.
pub type Instrument {
  pub readonly system: System,
  pub readonly may_retune: Bool,
  pub readonly tone: Tone?,
  pub readonly tuning: Fraction,
}
  claim if analyze(@system) returns found { @tone == found }

  // With the switch on, a clear note's fundamental is put on the key. Nothing else is retuned.
  claim if @may_retune and @tone is some(heard) and heard.verdict.is_clear {
    @tuning.top * heard.fundamental.top == @tuning.bottom * heard.fundamental.bottom
  } else {
    @tuning.top == @tuning.bottom
  }

pub fn Instrument.new(system: System, may_retune: Bool = true) -> Instrument {
  claim result.system == system and result.may_retune == may_retune

  found = analyze(system)
  Instrument {
    system,
    may_retune,
    tuning: found?.tuning(may_retune) else fraction.one,
    tone: found,
  }
}

// Returns the frequency that a speed is played at, as a multiple of the key's.
pub fn Instrument.tuned(self, speed: Fraction) -> Fraction {
  claim result.top * (speed.bottom * @tuning.bottom) == (speed.top * @tuning.top) * result.bottom

  speed.times(@tuning)
}
