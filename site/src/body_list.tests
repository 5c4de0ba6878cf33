import random
import test_tabs { BrowserTab, css, open_tab, role }

with test_tabs

test "bodies are added and removed, in the list and in the sky" {
  tab = open_tab("/")
  expect tab.is_disabled("Remove Azure")
  tab.click("Add a planet")
  tab.click("Add a moon to Azure")
  expect not tab.is_visible("Add a moon to Azure")
  tab.click("Add a moon to Violet")
  expect tab.is_disabled("Add a planet")
  tab.click("Remove Rose")
  expect tab.texts(css(".body h3"))
    == ["Azure is a planet", "Amber wobbles Azure", "Violet is a planet", "Pearl wobbles Violet"]
  expect tab.count(css(".orbiter")) == 4
}

test "a typed speed is kept as a fraction, and can be stepped" {
  tab = open_tab("/")
  tab.type("Rose's speed", "1.41")
  tab.press("enter")
  expect tab.value("Rose's speed") == "141/100"
  tab.press("down")
  expect tab.value("Rose's speed") == "7/5"
  tab.click("Speed Azure up")
  tab.click("Slow Jade down")
  expect tab.texts(css(".orbiter text")) == ["×9/8", "×7/5", "×11/4"]
}

test "a speed that can't be used is refused, until the speed is set another way" {
  tab = open_tab("/")
  tab.type("Rose's speed", each("", "0", "3/0", "17", "1.414"))
  tab.press("enter")
  expect tab.count(role(:alert)) == 1
  expect tab.texts(css(".orbiter.rose text")) == ["×3/2"]
  tab.click("Speed Rose up")
  expect tab.count(role(:alert)) == 0 and tab.value("Rose's speed") == "8/5"
}

test "an orbit is a planet's loudness and a moon's index" {
  tab = open_tab("/")
  tab.type("Azure's orbit", "12")
  tab.type("Rose's orbit", "0")
  expect tab.texts(css(".amount")) == ["24% loudness", "0.0 index", "0.8 index"]
  expect tab.texts(css(".silent text")) == ["×3/2", "×3"]
}

test "an arrow key steps from the speed that's been typed" {
  tab = open_tab("/")
  tab.type("Azure's speed", "5")
  tab.press("up")
  expect tab.value("Azure's speed") == "11/2"
}

test "whatever is in a speed's field, its arrow keys and its buttons take the same step" {
  (before, typed, up, down) = each(
    ("1", "1.41", "3/2", "7/5"),
    ("3/2", "7/5", "3/2", "4/3"),
    ("1", "3/0", "9/8", "8/9"),
    ("16", "17", "16", "15"),
  )
  (key, button, expected) = each(("up", "Speed Azure up", up), ("down", "Slow Azure down", down))
  tab = open_tab("/?system=azure-planet-{before}-40")
  tab.type("Azure's speed", typed)
  if each(true, false) { tab.press(key) } else { tab.click(button) }
  expect tab.value("Azure's speed") == expected and tab.count(role(:alert)) == 0
  expect tab.texts(css(".orbiter text")) == ["×{expected}"]
}

test "a refused speed doesn't stay in its field in the next lesson" {
  tab = open_tab("/")
  tab.type("Azure's speed", "20")
  tab.press("enter")
  tab.click("Next lesson")
  expect tab.value("Azure's speed") == "1" and tab.count(role(:alert)) == 0
}

fn expect_rose_at(tab: BrowserTab, written: Str) {
  expect tab.value("Rose's speed") == written and tab.texts(css(".rose text")) == ["×{written}"]
  expect tab.address().replace("%2F", "/").contains("rose-moon-{written}-")
}

test "in a speed's field, Ctrl+Z undoes the speed, or drops what hasn't been accepted" {
  tab = open_tab("/")
  tab.type("Lesson", "8. Bell")
  tab.type("Rose's speed", "3/2")
  tab.press("enter")
  expect tab.is_visible("A clear note")
  tab.press("ctrl+z")
  expect_rose_at(tab, "7/5")
  expect tab.is_visible("A bell-like cluster")
  tab.press("ctrl+shift+z")
  expect_rose_at(tab, "3/2")
  tab.press("up")
  expect_rose_at(tab, "8/5")
  tab.press("ctrl+z")
  expect_rose_at(tab, "3/2")

  tab.type("Rose's speed", "2")
  tab.press("ctrl+z")
  expect_rose_at(tab, "3/2")
  tab.press("ctrl+z")
  expect_rose_at(tab, "7/5")
}

type Step = type_in | enter | escape | leave | down | undo_keys | redo_keys | undo_button

// What a speed's field should do, with Undo's history as plain lists. The speeds that it meets
// are whole, and one apart on the dial.
data Field { speed: Int, draft: Int? = none, past: List<Int> = [], future: List<Int> = [] }

fn Field.set(edit self, to: Int) {
  @draft = none
  if to == @speed { return }
  @past.push(@speed)
  (@speed, @future) = (to, [])
}

fn Field.accept(edit self) {
  if @draft is some(typed) and typed <= 16 { @set(typed) }
}

fn Field.undo(edit self) {
  earlier = @past.pop() else return
  @future.push(@speed)
  (@speed, @draft) = (earlier, none)
}

fn Field.redo(edit self) {
  later = @future.pop() else return
  @past.push(@speed)
  @speed = later
}

test "whatever is done in a speed's field, it shows the speed that sounds or what's being typed" {
  set_time_limit(120s)
  tab = open_tab("/?system=azure-planet-1-40_rose-moon-15-5")
  tab.set_frame_rate(1)
  var right = Field { speed: 15 }, dice = random.new(each(1..=4))
  for _ in 0..60 {
    match Step.all[dice.below(Step.all.size)] {
      :type_in => {
        // This may be the speed that it has already. Over 16, it's refused.
        typed = 14 + dice.below(4)
        tab.type("Rose's speed", "{typed}")
        right.draft = typed
      }
      :enter => {
        tab.press_in("Rose's speed", "enter")
        right.accept()
      }
      :escape => {
        tab.press_in("Rose's speed", "escape")
        right.draft = none
      }
      :leave => {
        tab.focus("Mute Azure")
        right.accept()
      }
      :down => if right.speed > 7 {
        tab.press_in("Rose's speed", "down")
        right.set(
          if right.draft is some(typed) and typed <= 16 { typed - 1 } else { right.speed - 1 }
        )
      }
      :undo_keys => {
        tab.press_in("Rose's speed", "ctrl+z")
        if right.draft is none { right.undo() } else { right.draft = none }
      }
      :redo_keys => {
        tab.press_in("Rose's speed", "ctrl+shift+z")
        if right.draft is none { right.redo() }
      }
      :undo_button => if not right.past.is_empty() {
        tab.click("Undo")
        right.accept()
        right.undo()
      }
    }

    expect tab.value("Rose's speed") == "{right.draft else right.speed}"
    expect tab.texts(css(".rose text")) == ["×{right.speed}"]
    expect tab.is_disabled("Undo") == right.past.is_empty()
    expect tab.is_disabled("Redo") == right.future.is_empty()
  }
}

test "Ctrl+Z in the field of a body that it takes away is just one Undo" {
  tab = open_tab("/")
  tab.click("Speed Rose up")
  tab.click("Add a planet")
  tab.press_in("Violet's speed", each("ctrl+z", "meta+z"))
  expect tab.count(css(".body")) == 3 and tab.value("Rose's speed") == "8/5"
  tab.press("ctrl+z")
  expect_rose_at(tab, "3/2")
}

test "typing the same speed again, and accepting it, leaves nothing for Ctrl+Z to drop" {
  tab = open_tab("/")
  tab.click("Speed Rose up")
  tab.type("Rose's speed", "8/5")
  tab.press(each("enter", "tab"))
  tab.press_in("Rose's speed", "ctrl+z")
  expect_rose_at(tab, "3/2")
}

test "a question mark opens the help, but in a speed's field it's only text" {
  tab = open_tab("/")
  tab.press("?")
  expect tab.is_visible("Planets are heard.")
  tab.click("Close")
  tab.type("Rose's speed", "2")
  tab.press("?")
  expect not tab.is_visible("Planets are heard.") and tab.value("Rose's speed") == "2?"
  tab.press("enter")
  expect tab.count(role(:alert)) == 1 and tab.texts(css(".rose text")) == ["×3/2"]
  tab.press("escape")
  expect tab.count(role(:alert)) == 0 and tab.value("Rose's speed") == "3/2"
}
