// The proof that what's charted is in tune with what's played. None of this is ever run.
import ../audio/patch { Patch }
import ../rules/fraction { Fraction, Positive }
import ../rules/instrument { Instrument }
import ./chart { Chart }

spec fn is_harmonic(speed: Fraction, harmonic: Int, fundamental: Fraction) -> Bool {
  speed.top * fundamental.bottom == harmonic * fundamental.top * speed.bottom
}

// Whichever harmonic a body is in the prediction, it's played at that harmonic of the chart's
// fundamental.
pub proof fn is_played_as_charted(
  instrument: Instrument,
  key_hertz: F64,
  at: Size,
  harmonic: Positive,
) {
  require at < instrument.system.bodies.size
  require instrument.tone is some(tone)
    and is_harmonic(instrument.system.bodies[at].speed, harmonic, tone.fundamental)

  claim if Patch(instrument) returns played
      and Chart(instrument, key_hertz) returns charted
      and instrument.tuned(instrument.system.bodies[at].speed) returns exact {
    identical(played.operators[at].ratio, exact.to_float())
      and is_harmonic(exact, harmonic, charted.fundamental)
  }

  speed = instrument.system.bodies[at].speed
  if instrument.tone is some(tone)
      and instrument.tuned(speed) returns exact
      and Chart(instrument, key_hertz) returns charted {
    tuning_keeps_harmonics(
      speed, tone.fundamental, harmonic, instrument.tuning, exact, charted.fundamental,
    )
  }
}

proof fn tuning_keeps_harmonics(
  speed: Fraction,
  fundamental: Fraction,
  harmonic: Int,
  tuning: Fraction,
  new_speed: Fraction,
  new_fundamental: Fraction,
) {
  require is_harmonic(speed, harmonic, fundamental)
  require new_speed.top * (speed.bottom * tuning.bottom)
    == (speed.top * tuning.top) * new_speed.bottom
  require new_fundamental.top * (fundamental.bottom * tuning.bottom)
    == (fundamental.top * tuning.top) * new_fundamental.bottom
  claim is_harmonic(new_speed, harmonic, new_fundamental)

  // Multiplied by `scale`, each side comes to the same thing.
  scale = speed.bottom * fundamental.bottom * tuning.bottom
  prove new_speed.top * new_fundamental.bottom * scale
    == harmonic * new_fundamental.top * new_speed.bottom * scale
}
