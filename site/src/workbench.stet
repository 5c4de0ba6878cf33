// The system that's being worked on, and the edits that can be made to it.
import ./rules/fraction
import ./rules/notation
import ./rules/speed { Speed }
import ./rules/system { Name, Orbit }
import ./rules/tone { analyze }

pub var system = notation.known("azure-planet-1-45_rose-moon-3/2-22_jade-moonlet-3-8")
pub var may_retune = true

// This is none while the system is silent.
pub live tone = analyze(@system)
pub live tuning = @tone?.tuning(@may_retune) else fraction.one

pub fn allow_retuning(is_allowed: Bool) { @may_retune = is_allowed }

pub fn set_speed(name: Name, speed: Speed) { @system.set_speed(name, speed) }
pub fn set_orbit(name: Name, orbit: Orbit) { @system.set_orbit(name, orbit) }
pub fn add_planet() { _ = @system.add_planet() }
pub fn add_moon(parent: Name) { _ = @system.add_moon(parent) }
pub fn remove(name: Name) { @system.remove(name) }
