// A system in the form that the audio thread plays.
import math { tau }
import ../rules/instrument { Instrument }
import ../rules/system { Rank }

// `ratio` is its frequency over the key's. A moon's strength is in turns, as phases are.
pub data Operator { rank: Rank, ratio: F64, strength: F64 }

pub data Patch { operators: List<Operator> = [] }

pub fn Patch.new(instrument: Instrument) -> Patch {
  claim result.operators.size == instrument.system.bodies.size
  claim every at, body in instrument.system.bodies {
    result.operators[at].rank == body.rank
      and identical(result.operators[at].ratio, instrument.tuned(body.speed).to_float())
  }

  system = instrument.system
  Patch {
    operators: system.bodies.map(body => Operator {
      rank: body.rank,
      ratio: instrument.tuned(body.speed).to_float(),
      strength: body.strength() * if body.rank == :planet { system.gain() } else { 1.0 / tau },
    }),
  }
}

pub fn Patch.has_same_speeds(self, other: Patch) -> Bool {
  @operators.map(it => (it.rank, it.ratio)) == other.operators.map(it => (it.rank, it.ratio))
}
