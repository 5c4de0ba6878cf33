// Which notes are down, and what's holding each of them.
import ../audio/envelope { Envelope }
import ../audio/patch { Patch }
import ../audio/polyphony { note_to_drop }
import ../audio/speaker { Speaker }
import ../rules/notes
import ../workbench
import ./layout
import ./strike { Strike }

pub type Holder = computer_key(code: Text) | pointer(id: Int) | button | latch

var held = Map<Holder, Int>()

// The notes that the synthesizer is playing, oldest first, and the time that they've reached.
var strikes = List<Strike>()
var now = Clock.monotonic()

// A note that's playing, and how far it has got.
pub data Playing { note: Int, envelope: Envelope }

pub live newest = @strikes.last().map(it => Playing { note: it.note, envelope: it.envelope(@now) })

// Struck notes that have been let go, and can still be heard. Any other note stops almost at once.
live ringing = @strikes
  .filter(it => it.touch == :struck and it.held is not none and @patch.is_heard(it.envelope(@now)))
  .map(it => it.note)

pub var lowest_note = 60

// The note that the chart is about. If any keys are down, it's one of them.
pub var last_note = 60

pub live down = Set.of(@held.values())
pub live sounding = @held.values() + @ringing
pub live is_latched = @held.has(:latch)

live patch = Patch(workbench.instrument)

task follow_patch {
  restart on @patch

  Speaker.send(:load(@patch))
}

pub fn press(holder: Holder, note: Int) {
  if @held.get(holder) == note { return }
  if @is_latched and holder != :latch { hold(:latch, note) }
  hold(holder, note)
  @last_note = note
  strike(note)
}

fn hold(holder: Holder, note: Int) {
  release(holder)
  @held[holder] = note
}

fn strike(note: Int) {
  Speaker.send(:press(notes.hertz(note), workbench.touch))

  @strikes.retain(it => it.note != note)
  if note_to_drop(@strikes.map(it => it.held is not none)) is some(at) { _ = @strikes.remove(at) }

  @now = Clock.monotonic()
  @strikes.push(Strike { note, touch: workbench.touch, pressed: @now })
}

task keep_time {
  run while not @strikes.is_empty()

  loop {
    await sleep(25ms)
    @now = Clock.monotonic()
    @strikes = @strikes.filter(it => not it.envelope(@now).is_over())
  }
}

// A note ends when the last thing that's holding it lets go.
pub fn release(holder: Holder) {
  note = @held.swap_remove(holder) else return
  if @down.has(note) { return }
  Speaker.send(:release(notes.hertz(note)))
  for edit it in @strikes {
    if it.note == note { it.held = Clock.monotonic() - it.pressed }
  }

  if note == @last_note { @last_note = @held.values().last() else note }
}

pub fn release_each(lets_go: fn(Holder) -> Bool) {
  for holder in @held.keys() {
    if lets_go(holder) { release(holder) }
  }
}

pub fn is_holding(holder: Holder) -> Bool { @held.has(holder) }

// The latch keeps the last note sounding, so that a mouse is free to drag.
pub fn toggle_latch() {
  if @is_latched { release(:latch) } else { press(:latch, @last_note) }
}

// A note that changes from its strike is struck again and again, so that an edit can be heard.
task toll {
  run while @is_latched and (workbench.touch == :struck or not workbench.shaped.is_empty())
  restart on @last_note, workbench.touch

  loop {
    await sleep(2.5s)
    strike(@last_note)
  }
}

task follow_touch {
  restart on workbench.touch

  for note in @down { strike(note) }
}

pub fn can_shift(octaves: Int) -> Bool { 36 <= @lowest_note + 12 * octaves <= 72 }

pub fn shift(octaves: Int) {
  if not can_shift(octaves) { return }
  is_on_piano = 0 <= @last_note - @lowest_note < layout.keys.size
  @lowest_note += 12 * octaves

  // The last note moves with the piano, unless a finger is on it.
  if is_on_piano and @held.all((holder, _) => holder == :latch) {
    @last_note += 12 * octaves
    if @is_latched { press(:latch, @last_note) }
  }
}
