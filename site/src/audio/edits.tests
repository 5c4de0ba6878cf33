// Edits under a ringing note. Each kind has to reach the note, and mustn't click.
import ../rules/instrument { Instrument }
import ./envelope { Touch }
import ./recording { block, load, peak, playing, record, with_retuning }

data Edit { before: Instrument, after: Instrument }

// The test that calls this is run with the edit in each direction.
fn either_way(one: Str, other: Str) -> Edit {
  (before, after) = each((one, other), (other, one))
  Edit { before: with_retuning(before), after: with_retuning(after) }
}

// The edit is made `age` seconds after the strike. From `settled_by` samples later, the note has to
// be the same as one that was struck with the edit already made.
fn Edit.expect_to_reach(self, touch: Touch, age: F64, settled_by: Int, released_at: F64? = none) {
  // A period is one block, so a change of speed or of tuning leaves the two in phase.
  hertz = 1.0 / block
  var edited = playing(@before, hertz, touch), unedited = playing(@after, hertz, touch)
  held = released_at else age
  _ = (record(edit edited, held), record(edit unedited, held))
  if released_at is not none {
    edited.receive(:release(hertz))
    unedited.receive(:release(hertz))
    _ = (record(edit edited, age - held), record(edit unedited, age - held))
  }

  edited.receive(load(@after))
  (sound, expected) = (record(edit edited, 0.3), record(edit unedited, 0.3))
  for i in settled_by..sound.size { expect sound[i].is_near(expected[i], 1e-5) }
}

// A click is a sudden bend in the wave. The edit is tried at ten points in the period after `age`.
fn Edit.expect_no_click(self, touch: Touch, age: F64, sharpest_bend: F64) {
  var synth = playing(@before, 20.0, touch)
  _ = record(edit synth, age)
  var sound = record(edit synth, F64(each(1..=10)) * 0.005)
  synth.receive(load(@after))
  sound += record(edit synth, 0.1)

  bends = List.filled_by(sound.size - 2, i => sound[i] - 2.0 * sound[i + 1] + sound[i + 2])
  expect peak(bends) < sharpest_bend
}

// With Azure at 4% the planets alone are a cluster, and at 20% they're a clear note.
fn edit_to_leaning() -> Edit {
  change = either_way(
    "azure-planet-1-2_rose-planet-4-40_jade-moon-{each(1, 3)}-20",
    "azure-planet-1-10_rose-planet-4-40_jade-moon-1-20",
  )
  for side in [change.before, change.after] {
    expect side.leans_on_moons() == (side.system.bodies[0].orbit == 2)
  }

  change
}

fn edit_to_shapes() -> Edit {
  (one, other) = each(
    ("azure-planet-1-50", "azure-planet-1-50-0-10-0"),
    ("azure-planet-1-50_rose-moon-1-30", "azure-planet-1-50_rose-moon-1-30-100-50-100"),
    ("azure-planet-1-50-0-200-0", "azure-planet-1-50-0-2-0"),
    // A change of speed hands over to a fresh voice.
    ("azure-planet-1-50_rose-moon-1-30-80-9-0", "azure-planet-1-50_rose-moon-2-30-80-9-0"),
    // Another planet becomes the root.
    (
      "azure-planet-1-11-0-5-0_rose-planet-1-10_jade-planet-2-25",
      "azure-planet-1-10-0-5-0_rose-planet-1-11_jade-planet-2-25",
    ),
    // The note stops leaning on its moon.
    (
      "azure-planet-1-2_rose-planet-4-40_jade-moon-1-20-0-5-0",
      "azure-planet-1-10_rose-planet-4-40_jade-moon-1-20-0-5-0",
    ),
  )
  either_way(one, other)
}

fn edit_to_muting() -> Edit {
  muted = each(
    "azure-planet-1-50-muted",
    "azure-planet-1-50-0-30-20_rose-planet-2-50-muted",
    "azure-planet-1-50_rose-moon-1-30-10-40-50-muted",
    "azure-planet-1-25_rose-planet-1-25-muted_jade-moon-2-10_amber-moonlet-1-10",
    // The note leans on the moon, so it has a floor.
    "azure-planet-1-2_rose-planet-4-40_jade-moon-1-20-muted",
    // What's left is retuned, which hands over to a fresh voice.
    "azure-planet-1-25-muted_rose-planet-2-25-0-30-20",
  )
  either_way(muted.replace("-muted", ""), muted)
}

test "an edit under a ringing note brings it under the rule for the edited system" {
  edit_to_leaning()
    .expect_to_reach(:struck, age: 1.0, settled_by: 10_000, released_at: each(some(0.0), none))
}

test "an edit reaches a ringing note at its present age" {
  edit_to_shapes()
    .expect_to_reach(:struck, age: 0.3, settled_by: 11_000, released_at: each(some(0.2), none))
}

test "a mute reaches a ringing note at its present age" {
  edit_to_muting().expect_to_reach(each(Touch.steady, Touch.struck), age: 0.3, settled_by: 11_000)
}

// A floor only tells once a struck note has faded, and so quiet a note gets a tighter bound.
test "an edit that changes whether a ringing note leans on its moons doesn't click" {
  edit_to_leaning().expect_no_click(:struck, age: 2.0, sharpest_bend: 0.0001)
}

// The widest gap here is an index of 3, which bends the wave by 0.00094 if it glides as an orbit
// does, and by 0.007 if it's closed in one block.
test "an edit to a ringing note's shape, or to its limits, doesn't click" {
  edit_to_shapes().expect_no_click(:steady, age: 0.3, sharpest_bend: 0.001)
}

test "muting or unmuting under a ringing note doesn't click" {
  edit_to_muting().expect_no_click(each(Touch.steady, Touch.struck), age: 0.3, sharpest_bend: 0.001)
}
