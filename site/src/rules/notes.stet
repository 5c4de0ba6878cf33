// Notes in equal temperament. They're numbered as in MIDI, where 60 is middle C and 69 is 440 Hz.

const names: List<Text> = ["C", "C♯", "D", "E♭", "E", "F", "F♯", "G", "A♭", "A", "B♭", "B"]

pub fn hertz(note: Int) -> F64 { 440.0 * (F64(note - 69) / 12.0).exp2() }
pub fn name(note: Int) -> Text { "{names[note.floor_mod(12)]}{note.floor_div(12) - 1}" }
pub fn is_black(note: Int) -> Bool { note.floor_mod(12) is 1 | 3 | 6 | 8 | 10 }

// `cents` is how far above the note a frequency is, in hundredths of a semitone.
pub data Pitch { note: Int, cents: Int }

pub fn nearest(frequency: F64) -> Pitch {
  cents = (1200.0 * (frequency / 440.0).log2()).round().to_int_clamped()
  semitones = (cents + 50).floor_div(100)
  Pitch { note: 69 + semitones, cents: cents - 100 * semitones }
}

expect name(60) == "C4" and name(59) == "B3" and hertz(60).is_near(261.626, 0.001)
expect nearest(445.0) == Pitch { note: 69, cents: 20 }
expect nearest(258.0) == Pitch { note: 60, cents: -24 }
