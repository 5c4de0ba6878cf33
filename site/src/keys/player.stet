// Which notes are down, and what's holding each of them.
import ../audio/patch { Patch }
import ../audio/speaker { Speaker }
import ../rules/notes
import ../workbench

pub type Holder = computer_key(code: Text) | pointer(id: Int) | button | latch

var held = Map<Holder, Int>()

pub var lowest_note = 60
pub var last_note = 60

pub live down = Set.of(@held.values())
pub live is_latched = @held.has(:latch)

live patch = Patch(workbench.system, workbench.tuning)

task follow_patch {
  restart on @patch

  Speaker.send(:load(@patch))
}

pub fn press(holder: Holder, note: Int) {
  if @held.get(holder) == note { return }
  if @is_latched { hold(:latch, note) }
  hold(holder, note)
  @last_note = note
  strike(note)
}

fn hold(holder: Holder, note: Int) {
  release(holder)
  @held[holder] = note
}

fn strike(note: Int) { Speaker.send(:press(notes.hertz(note), workbench.touch)) }

// A note ends when the last thing that's holding it lets go.
pub fn release(holder: Holder) {
  note = @held.swap_remove(holder) else return
  if not @down.has(note) { Speaker.send(:release(notes.hertz(note))) }
}

pub fn is_holding(holder: Holder) -> Bool { @held.has(holder) }

pub fn lift_hands() {
  for holder in @held.keys() {
    if holder != :latch { release(holder) }
  }
}

// A key that's let go in another window is never reported.
task lift_hands_on_leaving {
  loop {
    await Window.wait_for(["blur"])
    lift_hands()
  }
}

// The latch keeps the last note sounding, so that a mouse is free to drag.
pub fn toggle_latch() {
  if @is_latched { release(:latch) } else { press(:latch, @last_note) }
}

task toll {
  run while @is_latched and workbench.touch == :struck
  restart on @last_note

  loop {
    await sleep(2.5s)
    strike(@last_note)
  }
}

task follow_touch {
  restart on workbench.touch

  for note in @down { strike(note) }
}

pub fn can_shift(octaves: Int) -> Bool { 36 <= @lowest_note + 12 * octaves <= 72 }

pub fn shift(octaves: Int) {
  if not can_shift(octaves) { return }
  @lowest_note += 12 * octaves
}
