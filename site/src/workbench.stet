// The setup that's being worked on, and the edits that can be made to it.
import router
import extra/undo { History }
import widgets/toasts
import ./address
import ./audio/envelope { Touch }
import ./lessons { Lesson }
import ./rules/course
import ./rules/instrument { Instrument }
import ./rules/shape { Shape }
import ./rules/speed { Speed }
import ./rules/system { Name, Orbit, System }
import ./setup { Setup }

// `finished` is the setup as the last edit left it. `current` differs from it only during a drag.
pub var finished = setup_in_address()
var current = @finished
var history = History<Setup>.new()

// Counts the calls to `jump`. The sky, the sliders and the speeds' fields watch it, so that a jump
// ends any drag, and drops any speed that's only been typed.
pub var jumps = 0

pub live system = @current.system
pub live touch = @current.touch
pub live may_retune = @current.may_retune
pub live lesson = @current.lesson

pub live instrument = instrument_for(@system, @may_retune)
pub live courses = course.courses(@instrument)

// The bodies that are heard to rise or fall.
pub live shaped = @system.sounding().filter(body => {
  @system.position(body.name) is some(at) and @courses[at].moves()
})

pub live can_undo = @history.can_undo() or @current != @finished
pub live can_redo = @history.can_redo() and @current == @finished

// A claim in app.stet lets no other code make one.
fn instrument_for(built: System, is_retuning: Bool) -> Instrument {
  Instrument(built, may_retune: is_retuning)
}

fn setup_in_address() -> Setup { address.load() else Setup.for_lesson(:welcome) }

task report_damaged_link {
  if address.is_damaged() {
    toasts.show("That link's system couldn't be read, so this is the first lesson.", kind: :warning)
  }
}

// A drag makes many of these slides, and then calls `finish_edit` to make them one edit.
pub fn slide_speed(name: Name, speed: Speed) { @current.system.set_speed(name, speed) }
pub fn slide_orbit(name: Name, orbit: Orbit) { @current.system.set_orbit(name, orbit) }
pub fn slide_shape(name: Name, shape: Shape) { @current.system.set_shape(name, shape) }

// Makes all that has changed since the last edit one step for Undo, and puts it in the address.
pub fn finish_edit() {
  if add_undo_step() { address.save(@finished) }
}

// This leaves the address to its caller. Returns false if nothing has changed since the last edit.
fn add_undo_step() -> ignorable Bool {
  if @current == @finished { return false }
  @history.record(@finished)
  @finished = @current
  true
}

// An edit that isn't a drag is made and finished at once.
fn edit_now(make: fn(edit Setup)) {
  make(edit @current)
  finish_edit()
}

pub fn set_speed(name: Name, speed: Speed) { edit_now(it => it.system.set_speed(name, speed)) }
pub fn reset_shape(name: Name) { edit_now(it => it.system.set_shape(name, Shape {})) }
pub fn set_muted(name: Name, is_muted: Bool) { edit_now(it => it.system.set_muted(name, is_muted)) }
pub fn add_planet() { edit_now(it => _ = it.system.add_planet()) }
pub fn add_moon(parent: Name) { edit_now(it => _ = it.system.add_moon(parent)) }
pub fn remove(name: Name) { edit_now(it => it.system.remove(name)) }
pub fn set_touch(chosen: Touch) { edit_now(it => it.touch = chosen) }
pub fn allow_retuning(is_allowed: Bool) { edit_now(it => it.may_retune = is_allowed) }

pub type Jump = undo | redo | lesson(Lesson) | back_or_forward

// Puts another setup in place of the one that's being worked on. Nothing else does that.
pub fn jump(to: Jump) {
  match to {
    :undo | :redo => {
      finish_edit()
      has_moved = if to == :undo {
        @history.undo(edit @finished)
      } else {
        @history.redo(edit @finished)
      }

      if has_moved { address.save(@finished) }
      @current = @finished
    }
    :lesson(chosen) => {
      // The step that's left gets what's on screen, even if it was a bare or a damaged address.
      add_undo_step()
      address.save(@finished)

      @current = Setup.for_lesson(chosen)
      if add_undo_step() { address.step_to(@finished) }
    }
    :back_or_forward => {
      // It's one more edit for Undo, but the address already has it.
      add_undo_step()
      @current = setup_in_address()
      add_undo_step()
    }
  }

  @jumps += 1
}

task follow_back_and_forward {
  run while router.arrival == :back_forward
  restart on router.url

  jump(:back_or_forward)
}
