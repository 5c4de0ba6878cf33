// A system in the form that the audio thread plays.
import math { tau }
import ../rules/instrument { Instrument }
import ../rules/system { Body, Rank, System }

// `ratio` is its frequency over the key's. A moon's strength is in turns, as phases are, and in a
// struck note it fades no further than `floor`.
pub data Operator { rank: Rank, ratio: F64, strength: F64, floor: F64 }

// `reach` is a multiple of the key's frequency that no overtone's bar is above.
pub data Patch { operators: List<Operator> = [], reach: F64 = 0.0 }

pub fn Patch.new(instrument: Instrument) -> Patch {
  claim result.operators.size == instrument.system.bodies.size
  claim every at, body in instrument.system.bodies {
    result.operators[at].rank == body.rank
      and identical(result.operators[at].ratio, instrument.tuned(body.speed).to_float())
  }

  (system, faded) = (instrument.system, instrument.faded())
  var reach = 0.0
  for planet in system.planets() { reach = max(reach, reach_of(system, planet)) }

  Patch {
    reach: reach * instrument.tuning.to_float(),
    operators: List.filled_by(system.bodies.size, at => {
      body = system.bodies[at]
      Operator {
        rank: body.rank,
        ratio: instrument.tuned(body.speed).to_float(),
        strength: body.strength() * if body.rank == :planet { system.gain() } else { 1.0 / tau },
        floor: if body.rank == :planet { 0.0 } else { faded.bodies[at].strength() / tau },
      }
    }),
  }
}

// A moon's sidebands have faded out by the order that's 3 more than one and a half times its index.
// That's a generous form of Carson's rule.
fn reach_of(system: System, body: Body) -> F64 {
  if not system.is_sounding(body) { return 0.0 }
  body.speed.to_float()
    + system.moons(body.name).sum(moon => (3.0 + 1.5 * moon.strength()) * reach_of(system, moon))
}

pub fn Patch.has_same_speeds(self, other: Patch) -> Bool {
  @operators.map(it => (it.rank, it.ratio)) == other.operators.map(it => (it.rank, it.ratio))
}
