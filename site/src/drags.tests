// Edits and interruptions in the middle of a drag, for each thing that can be dragged.
import test_tabs { BrowserTab, css, open_tab, wait }
import ./pointers { Pointer, grab, slide_until_interrupted, speed_and_orbit, still_tab }

with test_tabs

fn on_lesson_3() -> BrowserTab {
  tab = still_tab()
  tab.set_frame_rate(4)
  tab.type("Lesson", "3. The first moon")
  tab
}

// Lesson 3, with a lesson on each side of it in the browser's history.
fn between_lessons() -> BrowserTab {
  tab = on_lesson_3()
  tab.click("Next lesson")
  tab.back()
  tab
}

fn sound(tab: BrowserTab) -> List<Text> {
  tab.texts(css(".amount, .setting b"))
    + ["Rose's speed", "Rose's orbit", "Rose's rise"].map(it => tab.value(it))
    + [tab.address()]
}

type Jump = undo | redo | back | forward | lesson

test "after Undo, Redo, Back, Forward or a lesson, a pointer changes nothing until it's pressed" {
  set_time_limit(120s)
  (pointer, handle) =
    (each(Pointer.mouse, Pointer.finger), each("sky", "Rose's orbit", "Rose's rise"))
  tab = between_lessons()
  tab.click("Rose's shape")
  var hand = grab(tab, pointer, handle)
  hand.pull(tab)
  match Jump.all[each(0..Jump.all.size)] {
    :undo => tab.press("ctrl+z")
    :redo => tab.press("ctrl+shift+z")
    :back => tab.back()
    :forward => tab.forward()
    :lesson => tab.press_in("Next lesson", "enter")
  }

  jumped_to = sound(tab)
  hand.pull(tab)
  expect sound(tab) == jumped_to
  hand.lift(tab)
  expect sound(tab) == jumped_to

  hand = grab(tab, pointer, handle)
  hand.pull(tab)
  hand.pull(tab)
  hand.lift(tab)
  expect sound(tab) != jumped_to
}

test "Back in the middle of a drag leaves my own sound as it was" {
  tab = open_tab("/?system=azure-planet-2-33_rose-moon-5/4-17")
  tab.click("Pause motion")
  tab.click("Next lesson")
  var hand = grab(tab, :mouse, "sky")
  hand.pull(tab)
  tab.back()
  hand.pull(tab)
  hand.lift(tab)
  expect speed_and_orbit(tab, "Rose") == "5/4 at 17"
  expect tab.address().contains("rose-moon-5%2F4-17&")
}

test "Undo in the middle of a drag isn't overwritten" {
  tab = on_lesson_3()
  var hand = grab(tab, :mouse, "sky")
  hand.pull(tab)
  tab.press("ctrl+z")
  hand.pull(tab)
  hand.lift(tab)
  expect speed_and_orbit(tab, "Rose") == "1 at 6"
}

fn orbit(tab: BrowserTab) -> Int { tab.value("Rose's orbit").to_int() else panic("it's whole") }

type Edit = typed_first | typed | stepped | slid | muted | other_body

test "whatever is edited as a drag begins or goes on, a pull only adds to the orbit" {
  set_time_limit(120s)
  (pointer, change) = (each(Pointer.mouse, Pointer.finger), Edit.all[each(0..Edit.all.size)])
  tab = between_lessons()
  if change == :typed_first { tab.type("Rose's speed", "141/100") }
  var hand = grab(tab, pointer, "sky")
  hand.pull(tab)
  gain = orbit(tab) - 6
  match change {
    :typed_first => expect tab.address().contains("rose-moon-141%2F100-6&")
    :typed => {
      tab.type("Rose's speed", "141/100")
      tab.press("enter")
    }
    :stepped => tab.press_in("Speed Rose up", "enter")
    :slid => tab.press_in("Rose's orbit", "home")
    :muted => tab.press_in("Mute Rose", "enter")
    :other_body => tab.press_in("Slow Azure down", "enter")
  }

  (speed, before) = (tab.value("Rose's speed"), orbit(tab))
  expect tab.texts(css(".dial .chosen")) == [speed]
  others = (tab.value("Azure's speed"), tab.attribute("Mute Rose", "aria-pressed"))
  hand.pull(tab)
  hand.lift(tab)

  // The two pulls are as long as each other, but each is rounded to a whole step.
  expect gain > 5 and (orbit(tab) - before - gain).abs() <= 1
  expect tab.value("Rose's speed") == speed and tab.texts(css(".rose text")) == ["×{speed}"]
  expect (tab.value("Azure's speed"), tab.attribute("Mute Rose", "aria-pressed")) == others
}

test "a drag goes on from a speed that was typed without Enter" {
  tab = on_lesson_3()
  tab.type("Rose's speed", "7/5")
  var hand = grab(tab, :mouse, "sky")
  hand.pull(tab)
  hand.lift(tab)
  expect tab.value("Rose's speed") == "7/5" and orbit(tab) > 6
  tab.click("Undo")
  expect speed_and_orbit(tab, "Rose") == "7/5 at 6"
  tab.click("Undo")
  expect speed_and_orbit(tab, "Rose") == "1 at 6"

  tab.type("Rose's speed", "7/5")
  hand = grab(tab, :mouse, "sky")
  hand.wind(tab, 1)
  hand.lift(tab)
  expect speed_and_orbit(tab, "Rose") == "3/2 at 6"
}

test "a drag doesn't pass from a body that's removed to a new one of the same name" {
  tab = between_lessons()
  var hand = grab(tab, each(Pointer.mouse, Pointer.finger), "sky")
  hand.pull(tab)
  tab.press_in("Remove Rose", "enter")
  tab.press_in("Add a planet", "enter")
  added = (tab.value("Rose's speed"), orbit(tab))
  hand.pull(tab)
  hand.lift(tab)
  expect (tab.value("Rose's speed"), orbit(tab)) == added
}

test "a slider that was let go far from its track still answers the keyboard after Undo" {
  tab = between_lessons()
  var hand = grab(tab, each(Pointer.mouse, Pointer.finger), "Rose's orbit")
  for _ in 0..8 { hand.pull(tab) }
  hand.lift(tab)
  tab.press("ctrl+z")
  tab.press_in("Rose's orbit", "right")
  expect orbit(tab) == 7
}

test "a slide that's interrupted is kept, and is a step of its own for Undo" {
  tab = open_tab("/")
  slide_until_interrupted(tab, "Rose's orbit", 80.0)
  orbit = tab.value("Rose's orbit")
  wait(1s)
  expect orbit != "22" and tab.address().contains("-{orbit}_jade")
  tab.click("Blown")
  tab.click("Undo")
  expect tab.value("Rose's orbit") == orbit
}
