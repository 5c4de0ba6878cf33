import ../rules/notation
import ../rules/speed
import ../rules/tone { analyze }

fn is_strong(found: Tone, harmonic: Int) -> Bool {
  bar = found.bars.first_where(it => it.harmonic == harmonic) else return false
  found.bars.all(other => other.amplitude() <= 8 * bar.amplitude())
}

// Reads back the harmonics that a reason says sound strongly, or lead the ear.
fn harmonics_named(said: Str) -> List<Int> {
  if said.contains("sounds strongly") { return [1] }
  if not said.contains("lead your ear") { return [] }
  said.replace(",", "").words().list().filter_map(word => word.to_int())
}

test "a reason only names harmonics whose real bars are strong, and only for a clear note" {
  others = each(
    "azure-planet-1-45",
    "azure-planet-3-1",
    "azure-planet-1-45_jade-planet-10-45",
    "azure-planet-1-45_jade-moon-3/2-22_amber-moonlet-3-8",
  )
  for moon in speed.stops {
    for orbit in 0..=50 {
      found = analyze(notation.known("{others}_rose-moon-{moon.written()}-{orbit}"))
        else panic("it sounds")
      said = reason(found)
      named = harmonics_named(said)
      expect named.all(harmonic => is_strong(found, harmonic))
      expect found.verdict.is_clear == (not named.is_empty() or said.contains("stays a clear note"))
    }
  }
}
