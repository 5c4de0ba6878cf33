// A system in the form that the audio thread plays.
import math { tau }
import ../rules/fraction { Fraction }
import ../rules/system { Rank, System }

// `ratio` is its frequency over the key's. A moon's strength is in turns, as phases are.
pub data Operator { rank: Rank, ratio: F64, strength: F64 }

pub data Patch { operators: List<Operator> = [] }

pub fn Patch.new(system: System, tuning: Fraction) -> Patch {
  Patch {
    operators: system.bodies.map(body => Operator {
      rank: body.rank,
      ratio: body.speed.times(tuning).to_float(),
      strength: body.strength() * if body.rank == :planet { system.gain() } else { 1.0 / tau },
    }),
  }
}

pub fn Patch.has_same_speeds(self, other: Patch) -> Bool {
  @operators.map(it => (it.rank, it.ratio)) == other.operators.map(it => (it.rank, it.ratio))
}
