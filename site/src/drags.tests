// Edits in the middle of a drag, for each thing that can be dragged.
import test_tabs { BrowserTab, css, open_tab }
import ./sky/point { Point }

with test_tabs

type Pointer = mouse | finger

// A pointer that's down on `target`, and that makes a wider orbit or a longer rise at each pull.
data Hand { pointer: Pointer, target: Text, at: Point, angle: F64 }

fn globe(tab: BrowserTab, name: Str) -> Point {
  [x, y] = ["cx", "cy"].filter_map(it => tab.attribute(css(".{name} .globe"), it)?.to_float())[..]
    else panic("a globe has a middle")
  Point { x, y }
}

// `handle` is "sky", for Rose's globe, or a slider's label.
fn grab(tab: BrowserTab, pointer: Pointer, handle: Str) -> Hand {
  hand = if handle == "sky" {
    moon = globe(tab, "rose")
    Hand { pointer, target: css("#sky"), at: moon, angle: globe(tab, "azure").angle_to(moon) }
  } else {
    Hand { pointer, target: handle, at: Point { x: 20.0, y: 8.0 }, angle: 0.0 }
  }

  if pointer == :finger {
    tab.finger_down(hand.target, hand.at.x, hand.at.y)
  } else {
    tab.point_at(hand.target, hand.at.x, hand.at.y)
    tab.pointer_down()
  }

  hand
}

fn Hand.pull(edit self, tab: BrowserTab) {
  @at = @at.toward(@angle, 21.0)
  match @pointer {
    :mouse => tab.point_at(@target, @at.x, @at.y)
    :finger => tab.finger_move(@target, @at.x, @at.y)
  }
}

fn Hand.lift(self, tab: BrowserTab) {
  if @pointer == :finger { tab.finger_up() } else { tab.pointer_up() }
}

// Lesson 3, with a lesson on each side of it in the browser's history.
fn between_lessons() -> BrowserTab {
  tab = open_tab("/")
  tab.set_frame_rate(4)
  tab.click("Pause motion")
  tab.type("Lesson", "3. The first moon")
  tab.click("Next lesson")
  tab.back()
  tab
}

fn sound(tab: BrowserTab) -> List<Text> {
  tab.texts(css(".amount, .setting b"))
    + ["Rose's speed", "Rose's orbit", "Rose's rise"].map(it => tab.value(it))
    + [tab.address()]
}

type Jump = undo | redo | back | forward | lesson

test "after Undo, Redo, Back, Forward or a lesson, a pointer changes nothing until it's pressed" {
  set_time_limit(120s)
  (pointer, handle) =
    (each(Pointer.mouse, Pointer.finger), each("sky", "Rose's orbit", "Rose's rise"))
  tab = between_lessons()
  tab.click("Rose's shape")
  var hand = grab(tab, pointer, handle)
  hand.pull(tab)
  match Jump.all[each(0..Jump.all.size)] {
    :undo => tab.press("ctrl+z")
    :redo => tab.press("ctrl+shift+z")
    :back => tab.back()
    :forward => tab.forward()
    :lesson => tab.press_in("Next lesson", "enter")
  }

  jumped_to = sound(tab)
  hand.pull(tab)
  expect sound(tab) == jumped_to
  hand.lift(tab)
  expect sound(tab) == jumped_to

  hand = grab(tab, pointer, handle)
  hand.pull(tab)
  hand.pull(tab)
  hand.lift(tab)
  expect sound(tab) != jumped_to
}

fn orbit(tab: BrowserTab) -> Int { tab.value("Rose's orbit").to_int() else panic("it's whole") }

type Edit = typed_first | typed | stepped | slid | muted | other_body

test "whatever is edited as a drag begins or goes on, a pull only adds to the orbit" {
  set_time_limit(120s)
  (pointer, change) = (each(Pointer.mouse, Pointer.finger), Edit.all[each(0..Edit.all.size)])
  tab = between_lessons()
  if change == :typed_first { tab.type("Rose's speed", "141/100") }
  var hand = grab(tab, pointer, "sky")
  hand.pull(tab)
  gain = orbit(tab) - 6
  match change {
    :typed_first => expect tab.address().contains("rose-moon-141%2F100-6&")
    :typed => {
      tab.type("Rose's speed", "141/100")
      tab.press("enter")
    }
    :stepped => tab.press_in("Speed Rose up", "enter")
    :slid => tab.press_in("Rose's orbit", "home")
    :muted => tab.press_in("Mute Rose", "enter")
    :other_body => tab.press_in("Slow Azure down", "enter")
  }

  (speed, before) = (tab.value("Rose's speed"), orbit(tab))
  expect tab.texts(css(".dial .chosen")) == [speed]
  others = (tab.value("Azure's speed"), tab.attribute("Mute Rose", "aria-pressed"))
  hand.pull(tab)
  hand.lift(tab)

  // The two pulls are as long as each other, but each is rounded to a whole step.
  expect gain > 5 and (orbit(tab) - before - gain).abs() <= 1
  expect tab.value("Rose's speed") == speed and tab.texts(css(".rose text")) == ["×{speed}"]
  expect (tab.value("Azure's speed"), tab.attribute("Mute Rose", "aria-pressed")) == others
}

test "a drag doesn't pass from a body that's removed to a new one of the same name" {
  tab = between_lessons()
  var hand = grab(tab, each(Pointer.mouse, Pointer.finger), "sky")
  hand.pull(tab)
  tab.press_in("Remove Rose", "enter")
  tab.press_in("Add a planet", "enter")
  added = (tab.value("Rose's speed"), orbit(tab))
  hand.pull(tab)
  hand.lift(tab)
  expect (tab.value("Rose's speed"), orbit(tab)) == added
}

test "a slider that was let go far from its track still answers the keyboard after Undo" {
  tab = between_lessons()
  var hand = grab(tab, each(Pointer.mouse, Pointer.finger), "Rose's orbit")
  for _ in 0..8 { hand.pull(tab) }
  hand.lift(tab)
  tab.press("ctrl+z")
  tab.press_in("Rose's orbit", "right")
  expect orbit(tab) == 7
}
