// How many notes sound at once, and which makes way for another. The synthesizer and the page's own
// list of notes both go by this, so that they keep the same ones.

const max_notes = 8

// `are_released` says of each note that sounds, oldest first, whether its key has come up. Returns
// the position of the one to drop before another is struck, or none if there's room.
pub fn note_to_drop(are_released: [Bool]) -> Size? {
  if are_released.size < max_notes { return none }

  // A note that's only ringing on goes before one whose key is down.
  are_released.find(true) else 0
}

expect note_to_drop([true; 7]) is none
expect note_to_drop([false; 8]) == 0
expect note_to_drop([false, false, true, false, true, true, true, true]) == 2
