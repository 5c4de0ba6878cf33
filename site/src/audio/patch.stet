// A system in the form that the audio thread plays.
import math { tau }
import ../rules/course { Course, courses }
import ../rules/instrument { Instrument }
import ../rules/system { Body, Orbit, Rank, System }
import ./envelope { Envelope, faintest_level }

// `ratio` is its frequency over the key's. A moon's strength is in turns, as phases are, and in a
// struck note it fades no further than `floor`. That's the floor of its course, put in turns. A
// moon that doesn't sound has none in its course, but keeps this one while what carries it glides
// away.
pub data Operator {
  rank: Rank,
  ratio: F64,
  strength: F64,
  floor: F64,
  course: Course,
  is_hushed: Bool,
}

// All that scales an operator's sine wave at one moment, apart from the touch.
pub data Swing { strength: F64, floor: F64, rise: F64, fall: F64 }

pub fn Operator.swing_at(self, age: F64) -> Swing {
  claim if @is_hushed { result.fall == 0.0 and result.floor == 0.0 }

  // Muting takes away the fall and not the strength. It also lifts any limit on the fall, so a body
  // that had died away would otherwise swell up for a moment as the two glided past each other.
  Swing {
    strength: @strength,
    floor: if @is_hushed { 0.0 } else { @floor },
    rise: @course.own.rise_at(age),
    fall: if @is_hushed { 0.0 } else { @course.fall_at(age) },
  }
}

// Returns a planet's loudness or a moon's pull, once the touch has had its say.
pub fn Swing.height(self, envelope: Envelope) -> F64 {
  floor = if envelope.touch == :struck { @floor } else { 0.0 }
  @rise * max(@strength * @fall * envelope.level, floor)
}

// `reach` is a multiple of the key's frequency that no overtone's bar is above.
pub data Patch { operators: List<Operator> = [], reach: F64 = 0.0 }

pub fn Patch.new(instrument: Instrument) -> Patch {
  claim result.operators.size == instrument.system.bodies.size
  claim every at, body in instrument.system.bodies {
    result.operators[at].rank == body.rank
      and identical(result.operators[at].ratio, instrument.tuned(body.speed).to_float())
  }

  claim every at, operator in result.operators {
    operator.is_hushed == instrument.system.is_hushed_at(at)
  }

  claim if courses(instrument) returns limited {
    every at, course in limited { result.operators[at].course == course }
  }

  // The two floors of a moon that sounds are one index, in tenths of a radian and in turns.
  claim every at, operator in result.operators {
    if operator.rank != :planet and instrument.system.sounds_at(at) {
      lowest: Orbit = if operator.course.limit is :floor(orbit, _) { orbit } else { 0 }
      identical(operator.floor, F64(lowest) / 10.0 / tau)
    }
  }

  (system, faded, played) = (instrument.system, instrument.faded(), courses(instrument))
  var reach = 0.0
  for planet in system.planets() { reach = max(reach, reach_of(system, planet)) }

  Patch {
    reach: reach * instrument.tuning.to_float(),
    operators: List.filled_by(system.bodies.size, at => {
      body = system.bodies[at]
      Operator {
        rank: body.rank,
        ratio: instrument.tuned(body.speed).to_float(),
        strength: body.strength() * if body.rank == :planet { system.gain() } else { 1.0 / tau },
        floor: if body.rank == :planet { 0.0 } else { faded.bodies[at].strength() / tau },
        course: played[at],
        is_hushed: system.is_hushed(body),
      }
    }),
  }
}

// A moon's sidebands have faded out by the order that's 3 more than one and a half times its index.
// That's a generous form of Carson's rule.
fn reach_of(system: System, body: Body) -> F64 {
  if not system.is_sounding(body) { return 0.0 }
  body.speed.to_float()
    + system.moons(body.name).sum(moon => (3.0 + 1.5 * moon.strength()) * reach_of(system, moon))
}

// Returns each planet's loudness and each moon's index, in a note whose envelope has got this far.
pub fn Patch.strengths(self, envelope: Envelope) -> List<F64> {
  @operators.map(it => {
    it.swing_at(envelope.age).height(envelope) * if it.rank == :planet { 1.0 } else { tau }
  })
}

// A note can't be heard once all of its planets have fallen away, whatever is left of its touch.
pub fn Patch.is_heard(self, envelope: Envelope) -> Bool {
  @operators.any(it => {
    it.rank == :planet
      and it.strength > 0.0
      and it.swing_at(envelope.age).fall * envelope.level >= faintest_level
  })
}

// Returns this patch as it reaches a note that's playing `earlier`. A hushed body keeps the speed
// that it had there, so that editing it disturbs nothing, and keeps its reach while it fades.
pub fn Patch.following(self, earlier: Patch) -> Patch {
  // All that's heard is played as this patch has it, and with nothing muted the patch is unchanged.
  claim result.operators.size == @operators.size
  claim every at, operator in @operators {
    if operator.is_hushed {
      result.operators[at].is_hushed
    } else {
      identical(result.operators[at], operator)
    }
  }

  claim if every operator in @operators { not operator.is_hushed } { identical(result, self) }

  var next = copy self
  for at, operator in @operators {
    if operator.is_hushed and earlier.operators.get(at) is some(was) {
      next.operators[at].ratio = was.ratio
      next.reach = max(@reach, earlier.reach)
    }
  }

  next
}

pub fn Patch.has_same_speeds(self, other: Patch) -> Bool {
  @operators.map(it => (it.rank, it.ratio)) == other.operators.map(it => (it.rank, it.ratio))
}
