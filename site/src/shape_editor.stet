// A body's shape as a small curve, which opens for editing.
import ./rules/course { Course }
import ./rules/shape { HalfLife, Rest, Rise, Shape, seconds }
import ./rules/system { Name }
import ./sky/point { Point, svg_points }
import ./slider { Slider }
import ./workbench

const seconds_drawn = 4

pub view ShapeButton(name: Name, course: Course, edit is_open: Bool) {
  <button
    class="ghost small shape"
    aria-label="{name.label}'s shape"
    aria-description={describe(course.own)}
    aria-expanded={@is_open}
    data-tip="Rise and fall"
    on.click={
      // A slider that's closed in the middle of a slide never says that it has changed.
      workbench.finish_edit()
      @is_open = not @is_open
      if @is_open { Window.scroll_into_view("shape-{name.name}") }
    }
  >
    <Curve course={course}/>
  </button>
}

fn in_seconds(hundredths: Int) -> Text { "{seconds(hundredths).to_fixed(2)} s" }

fn describe(own: Shape) -> Text {
  "Rise {in_seconds(own.rise)}, half-life {in_seconds(own.half_life)}, rest {own.rest}%"
}

// The drawing is 100 wide and 100 high. Its points are closest at the start, where a ping is.
fn outline(course: Course) -> List<Point> {
  var ages = List.filled_by(81, i => F64(seconds_drawn * i * i) / 6400.0)
  ages.push(seconds(course.own.rise))
  ages.sort_with((a, b) => a < b)
  [Point { y: 100.0 }] + ages.map(age => Point {
    x: 100.0 * age / F64(seconds_drawn),
    y: 100.0 - 100.0 * course.own.rise_at(age) * course.fall_at(age),
  })
}

view Curve(course: Course, shows_own: Bool = false) {
  live points = svg_points(outline(course))

  <svg class="curve" viewBox="0 0 100 100" preserveAspectRatio="none" aria-hidden="true">
    <polygon points="{@points} 100,100"/>
    if shows_own {
      <polyline class="own" points={svg_points(outline(Course { ..course, limit: :free }))}/>
    }
    <polyline class="played" points={@points}/>
  </svg>
}

pub view ShapeEditor(name: Name, course: Course) {
  live own = course.own

  fn slide(to: Shape) { workbench.slide_shape(name, to) }

  <div
    id="shape-{name.name}"
    class="editor"
    role="group"
    aria-label="How {name.label} rises and falls"
  >
    <Curve course={course} shows_own={course.is_limited()}/>
    <div class="times" aria-hidden="true">
      for second in 0..=seconds_drawn { <span>"{second} s"</span> }
    </div>
    <Setting
      title="Rise"
      name={name}
      amount={in_seconds(@own.rise)}
      min="0"
      max="100"
      current={@own.rise}
      on.slide={if Rise.of(value) is some(rise) { slide(Shape { ..@own, rise }) }}
    />
    <Setting
      title="Half-life"
      name={name}
      amount={in_seconds(@own.half_life)}
      min="2"
      max="200"
      current={@own.half_life}
      on.slide={if HalfLife.of(value) is some(half_life) { slide(Shape { ..@own, half_life }) }}
    />
    <Setting
      title="Rest"
      name={name}
      amount="{@own.rest}%"
      min="0"
      max="100"
      current={@own.rest}
      on.slide={if Rest.of(value) is some(rest) { slide(Shape { ..@own, rest }) }}
    />
    <footer>
      <p class.limited={course.is_limited()}>
        if course.is_limited() {
          "Its fall is limited to keep the pitch. The solid curve is what's played."
        } else {
          "After the rise it sinks toward the rest, halving the gap every half-life."
        }
      </p>
      <button
        class="small"
        aria-label="Reset {name.label}'s shape"
        on.click={workbench.reset_shape(name)}
      >
        "Reset"
      </button>
    </footer>
  </div>
}

view Setting(title: Str, name: Name, amount: Str, current: Int, on.slide: Int, ...input) {
  <div class="setting">
    <span>{title}</span>
    <b>{amount}</b>
    <Slider
      class="slider"
      aria-label="{name.label}'s {title.lower_ascii()}"
      aria-valuetext={amount}
      ...
      current={current}
      on.slide={on.slide(value)}
    />
  </div>
}
