// Everything that decides how a key sounds.
import ./audio/envelope { Touch }
import ./lessons { Lesson }
import ./rules/system { System }

// `lesson` is the stop on the tour that it began as.
pub data Setup { system: System, touch: Touch, may_retune: Bool, lesson: Lesson? }

pub fn Setup.for_lesson(lesson: Lesson) -> Setup {
  Setup { system: lesson.system(), touch: lesson.touch, may_retune: true, lesson }
}
