// The setup is kept in the page's address, so that it outlasts a reload and can be shared.
import router
import ./audio/envelope { Touch }
import ./lessons { Lesson }
import ./rules/notation
import ./rules/system { System }
import ./setup { Setup }

pub fn load() -> Setup? {
  system = try notation.parse(try router.query("system"))
  Setup {
    touch: Touch.from_name(router.query("touch") else "") else :steady,
    may_retune: router.query("retune") != "off",
    lesson: lesson_for(system),
    system,
  }
}

// Back and Forward return to a lesson however it was edited. A link or a reload only gives the
// sound.
fn lesson_for(system: System) -> Lesson? {
  if router.arrival == :back_forward and router.query("lesson") is some(name) {
    return Lesson.from_name(name)
  }

  Lesson.all.first_where(lesson => lesson.system() == system)
}

pub fn is_damaged() -> Bool { router.query("system") is not none and load() is none }

pub fn save(setup: Setup) { router.replace(address_of(setup)) }

// Saves it as a new step in the browser's history.
pub fn step_to(setup: Setup) { router.step(address_of(setup)) }

fn address_of(setup: Setup) -> Href {
  (system, touch) = (notation.write(setup.system), setup.touch.name)
  retune = if setup.may_retune { "on" } else { "off" }
  "?system={system}&touch={touch}&retune={retune}&lesson={setup.lesson?.name else "none"}"
}
