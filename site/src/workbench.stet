// The setup that's being worked on, and the edits that can be made to it.
import router
import extra/undo { History }
import widgets/toasts
import ./address
import ./audio/envelope { Touch }
import ./lessons { Lesson }
import ./rules/course
import ./rules/instrument { Instrument }
import ./rules/shape { Shape }
import ./rules/speed { Speed }
import ./rules/system { Name, Orbit, System }
import ./setup { Setup }

// The two differ only in the middle of a drag.
pub var settled = setup_in_address()
var current = @settled
var history = History<Setup>.new()

// Counts the jumps to another setup, by Undo, Redo, Back, Forward or a lesson. Each ends any drag,
// and drops any speed that's only been typed.
pub var jumps = 0

pub live system = @current.system
pub live touch = @current.touch
pub live may_retune = @current.may_retune
pub live lesson = @current.lesson

pub live instrument = instrument_for(@system, @may_retune)
pub live courses = course.courses(@instrument)

// The bodies that are heard to rise or fall.
pub live shaped = @system.sounding().filter(body => {
  @system.position(body.name) is some(at) and @courses[at].moves()
})

pub live can_undo = @history.can_undo() or @current != @settled
pub live can_redo = @history.can_redo() and @current == @settled

// A claim in app.stet lets no other code make one.
fn instrument_for(built: System, is_retuning: Bool) -> Instrument {
  Instrument(built, may_retune: is_retuning)
}

fn setup_in_address() -> Setup { address.load() else Setup.for_lesson(:welcome) }

task report_damaged_link {
  if address.is_damaged() {
    toasts.show("That link's system couldn't be read, so this is the first lesson.", kind: :warning)
  }
}

// Back or Forward is one more edit for Undo, but the address already has it.
task follow_back_and_forward {
  run while router.arrival == :back_forward
  restart on router.url

  record()
  @current = setup_in_address()
  record()
  @jumps += 1
}

// A drag makes many of these changes, and then calls `settle` to make them one step for Undo.
pub fn slide_speed(name: Name, speed: Speed) { @current.system.set_speed(name, speed) }
pub fn slide_orbit(name: Name, orbit: Orbit) { @current.system.set_orbit(name, orbit) }
pub fn slide_shape(name: Name, shape: Shape) { @current.system.set_shape(name, shape) }

pub fn settle() {
  if record() { address.save(@settled) }
}

// Makes any change a step for Undo, and returns whether there was one.
fn record() -> ignorable Bool {
  if @current == @settled { return false }
  @history.record(@settled)
  @settled = @current
  true
}

fn change(make: fn(edit Setup)) {
  make(edit @current)
  settle()
}

pub fn set_speed(name: Name, speed: Speed) { change(it => it.system.set_speed(name, speed)) }
pub fn reset_shape(name: Name) { change(it => it.system.set_shape(name, Shape {})) }
pub fn set_muted(name: Name, is_muted: Bool) { change(it => it.system.set_muted(name, is_muted)) }
pub fn add_planet() { change(it => _ = it.system.add_planet()) }
pub fn add_moon(parent: Name) { change(it => _ = it.system.add_moon(parent)) }
pub fn remove(name: Name) { change(it => it.system.remove(name)) }
pub fn set_touch(chosen: Touch) { change(it => it.touch = chosen) }
pub fn allow_retuning(is_allowed: Bool) { change(it => it.may_retune = is_allowed) }

pub fn open_lesson(chosen: Lesson) {
  // The step that's left gets what's on screen, even if it was a bare or a damaged address.
  record()
  address.save(@settled)

  @current = Setup.for_lesson(chosen)
  if record() { address.step_to(@settled) }
  @jumps += 1
}

pub fn undo() {
  settle()
  if @history.undo(edit @settled) { address.save(@settled) }
  @current = @settled
  @jumps += 1
}

pub fn redo() {
  settle()
  if @history.redo(edit @settled) { address.save(@settled) }
  @current = @settled
  @jumps += 1
}
