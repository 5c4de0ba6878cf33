// The setup that's being worked on, and the edits that can be made to it.
import ./audio/envelope { Touch }
import ./lessons { Lesson }
import ./rules/fraction
import ./rules/speed { Speed }
import ./rules/system { Name, Orbit }
import ./rules/tone { analyze }
import ./setup { Setup }

var current = Setup.for_lesson(:welcome)

pub live system = @current.system
pub live touch = @current.touch
pub live may_retune = @current.may_retune
pub live lesson = @current.lesson

// This is none while the system is silent.
pub live tone = analyze(@system)
pub live tuning = @tone?.tuning(@may_retune) else fraction.one

pub fn set_speed(name: Name, speed: Speed) { @current.system.set_speed(name, speed) }
pub fn set_orbit(name: Name, orbit: Orbit) { @current.system.set_orbit(name, orbit) }
pub fn add_planet() { _ = @current.system.add_planet() }
pub fn add_moon(parent: Name) { _ = @current.system.add_moon(parent) }
pub fn remove(name: Name) { @current.system.remove(name) }
pub fn set_touch(chosen: Touch) { @current.touch = chosen }
pub fn allow_retuning(is_allowed: Bool) { @current.may_retune = is_allowed }
pub fn open_lesson(chosen: Lesson) { @current = Setup.for_lesson(chosen) }
