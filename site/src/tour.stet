// Steps through the lessons.
import icons { Icon }
import ./lessons { Lesson }
import ./workbench

live position = workbench.lesson.map(lesson => Int(lesson)) else -1

pub view Tour() {
  <nav class="tour" aria-label="Tour">
    <div class="picker">
      <StepButton to={Lesson.all.get(@position - 1)} label="Previous lesson">
        <Icon name={icons.chevron_left}/>
      </StepButton>
      <select
        aria-label="Lesson"
        value={workbench.lesson?.name else ""}
        on.change={if Lesson.from_name(value) is some(lesson) { workbench.jump(:lesson(lesson)) }}
      >
        if workbench.lesson is none { <option value="">"Your own system"</option> }
        for i, lesson in Lesson.all key i {
          <option value={lesson.name}>"{i + 1}. {lesson.title}"</option>
        }
      </select>
      <StepButton to={Lesson.all.get(@position + 1)} label="Next lesson">
        <Icon name={icons.chevron_right}/>
      </StepButton>
    </div>
    <p aria-live="polite">{lessons.advice(workbench.lesson else :welcome)}</p>
  </nav>
}

view StepButton(to: Lesson?, label: Str, children: view()) {
  <button
    class="icon"
    aria-label={label}
    disabled={to is none}
    on.click={if to is some(lesson) { workbench.jump(:lesson(lesson)) }}
  >
    children()
  </button>
}
