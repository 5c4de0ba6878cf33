// Where the piano's keys are, on the screen and on a computer's keyboard.
import ../rules/notes

// `step` counts semitones from the lowest C. `left` and `width` are shares of the piano's width.
pub data Key { key step: Int, letter: Text, code: Text, left: F64, width: F64 }

const letters = "AWSEDFTGYHUJKOLP;"
const white_width = 0.1
pub const black_length = 0.58

pub const keys: List<Key> = List.filled_by(letters.size, step => key_for(step))

fn key_for(step: Size) -> Key {
  letter = letters[step..step + 1]
  code = if letter == ";" { "Semicolon" } else { "Key{letter}" }
  edge = white_width * F64(List.filled_by(step, i => i).count(below => not notes.is_black(below)))
  if notes.is_black(step) {
    Key { step, letter, code, left: edge - 0.3 * white_width, width: 0.6 * white_width }
  } else {
    Key { step, letter, code, left: edge, width: white_width }
  }
}

pub fn Key.is_black(self) -> Bool { notes.is_black(@step) }

// `x` and `y` are shares of the piano's width and height.
pub fn key_at(x: F64, y: F64) -> Key? {
  under = keys.filter(key => key.left <= x < key.left + key.width)
  under.first_where(key => key.is_black() and y < black_length)
    else under.first_where(key => not key.is_black())
}
