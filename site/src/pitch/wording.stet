// Explains a tone's verdict to someone who is learning.
import ../rules/fraction { Fraction }
import ../rules/fundamental { harmonic_number }
import ../rules/system { System }
import ../rules/tone { Tone }
import ../rules/verdict { Verdict, judge, strong_low_harmonics }

pub const muted_silence = "Muting has left nothing to hear. Unmute a planet to bring it back."

pub fn working(system: System, tone: Tone) -> Text {
  var speeds = List<Fraction>()
  for body in system.sounding() {
    if not speeds.has(body.speed) { speeds.push(body.speed) }
  }

  shared = tone.fundamental.written()
  if speeds.size == 1 { return "One speed is its own fundamental, {shared}." }

  written = listed(speeds.map(speed => speed.written()))
  harmonics = listed(speeds.map(speed => "{harmonic_number(speed, tone.fundamental)}"))
  "Speeds {written} are {harmonics} times a shared fundamental of {shared}."
}

// The learner sees the real bars, so this speaks of those, and not of the ones that were judged.
pub fn reason(tone: Tone) -> Text {
  by_real_bars = judge(tone.distance, tone.bars)
  if by_real_bars.is_clear != tone.verdict.is_clear {
    return "These bars alone would make {kind(by_real_bars)}. It stays {kind(tone.verdict)} "
      + "because an index over 1.5 counts as 1.5, to keep the tuning steady."
  }

  match by_real_bars {
    :present => "It sounds strongly, so you hear it as the pitch."
    :implied => {
      clues = listed(strong_low_harmonics(tone.bars).map(harmonic => "{harmonic}"))
      "Harmonics {clues} lead your ear to it."
    }
    :too_sparse => "Too few strong overtones point to it, so it isn't the pitch."
    :too_far => {
      octaves = F64(tone.distance).log2().to_fixed(1)
      "That's {octaves} octaves under the slowest planet, too far to be the pitch."
    }
  }
}

pub fn retuning(tone: Tone, tuning: Fraction) -> Text {
  if not tone.verdict.is_clear { return "A cluster is left as it is." }
  if tone.fundamental == fraction.one { return "It's already on the key." }
  if tuning != fraction.one { return "Every speed is multiplied by {tuning.written()}." }
  "It's {distance_from_key(tone.fundamental.to_float())}."
}

pub fn distance_from_key(ratio: F64) -> Text {
  semitones = (12.0 * ratio.log2()).abs().round_to(1)
  if semitones == 0.0 { return "on the key" }
  unit = if semitones == 1.0 { "semitone" } else { "semitones" }
  "{semitones} {unit} {if ratio < 1.0 { "below" } else { "above" }} the key"
}

fn kind(verdict: Verdict) -> Str {
  if verdict.is_clear { "a clear note" } else { "a cluster" }
}

fn listed(words: [Text]) -> Text {
  if words.size < 2 { return words.join("") }
  "{words[..words.size - 1].join(", ")} and {words[words.size - 1]}"
}
