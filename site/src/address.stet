// The setup is kept in the page's address, so that it outlasts a reload and can be shared.
import router
import ./audio/envelope { Touch }
import ./lessons { Lesson }
import ./rules/notation
import ./setup { Setup }

pub fn load() -> Setup? {
  system = try notation.parse(try router.query("system"))
  Setup {
    touch: Touch.from_name(router.query("touch") else "") else :steady,
    may_retune: router.query("retune") != "off",
    lesson: Lesson.all.first_where(lesson => lesson.system() == system),
    system,
  }
}

pub fn is_damaged() -> Bool { router.query("system") is not none and load() is none }

pub fn save(setup: Setup) {
  retune = if setup.may_retune { "on" } else { "off" }
  router.replace("?system={notation.write(setup.system)}&touch={setup.touch.name}&retune={retune}")
}
