import random
import ../rules/notation
import ../rules/random_system
import ../rules/speed
import ../rules/tone { analyze }

fn is_strong(found: Tone, harmonic: Int) -> Bool {
  bar = found.bars.first_where(it => it.harmonic == harmonic) else return false
  found.bars.all(other => other.amplitude() <= 8 * bar.amplitude())
}

// Reads back the harmonics that a reason says sound strongly, or lead the ear.
fn harmonics_named(said: Str) -> List<Int> {
  if said.contains("sounds strongly") { return [1] }
  if not said.contains("lead your ear") { return [] }
  said.replace(",", "").words().list().filter_map(word => word.to_int())
}

test "a reason only names harmonics whose real bars are strong, and only for a clear note" {
  others = each(
    "azure-planet-1-45",
    "azure-planet-3-1",
    "azure-planet-1-45_jade-planet-10-45",
    "azure-planet-1-45_jade-moon-3/2-22_amber-moonlet-3-8",
  )
  for moon in speed.stops {
    for orbit in 0..=50 {
      found = analyze(notation.known("{others}_rose-moon-{moon.written()}-{orbit}"))
        else panic("it sounds")
      said = reason(found)
      named = harmonics_named(said)
      expect named.all(harmonic => is_strong(found, harmonic))
      expect found.verdict.is_clear == (not named.is_empty() or said.contains("stays a clear note"))
    }
  }
}

// This is the rule as README.md gives it, put to the bars that are on screen.
fn looks_clear(found: Tone) -> Bool {
  strong = [1, 2, 3, 4, 5, 6, 7, 8].filter(harmonic => is_strong(found, harmonic))
  share_a_factor = [2, 3, 5, 7].any(factor => strong.all(harmonic => harmonic % factor == 0))
  (found.distance <= 4 and strong.has(1))
    or (found.distance <= 8 and strong.size >= 3 and not share_a_factor)
}

test "a reason says why the verdict stays just when the bars on screen would give the other" {
  var dice = random.new(1), stayed = Set<Bool>()
  for i in 0..2000 {
    found = analyze(random_system.draw(edit dice, 2 + i % 3)) else panic("it sounds")
    said = reason(found)
    differs = looks_clear(found) != found.verdict.is_clear
    expect said.contains("It stays") == differs
    expect harmonics_named(said).all(harmonic => is_strong(found, harmonic))
    if differs { _ = stayed.add(found.verdict.is_clear) }
  }

  expect stayed.size == 2
}
