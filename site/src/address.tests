import random
import test_tabs { BrowserTab, css, open_tab, wait }
import ./audio/fake_speaker { FakeSpeaker }
import ./audio/patch { Patch }
import ./audio/speaker { Speaker }
import ./rules/instrument { Instrument }
import ./rules/system { Rank }

with test_tabs, Speaker = FakeSpeaker()

test "Back brings back my own system from a lesson, even after a reload" {
  tab = open_tab("/")
  tab.type("Rose's orbit", "33")
  tab.click("Add a planet")
  tab.click("Blown")
  tab.click("Retune clear notes to the keys")
  tab.click("Next lesson")
  tab.reload()

  tab.back()
  expect tab.count(css(".body")) == 4 and tab.value("Rose's orbit") == "33"
  expect tab.attribute("Blown", "aria-pressed") == "true"
  expect not tab.is_checked("Retune clear notes to the keys")
  tab.forward()
  expect tab.count(css(".body")) == 1 and tab.value("Lesson") == "planet"
  tab.click("Undo")
  expect tab.count(css(".body")) == 4 and tab.value("Rose's orbit") == "33"
}

test "each lesson is one step in the history, and no other edit is" {
  tab = open_tab("/?system=azure-planet-7-7")
  tab.visit("/")
  for edit_name in ["Add a planet", "Speed Rose up", "Remove Jade", "Blown", "Slow Azure down"] {
    tab.click(edit_name)
  }

  tab.type("Lesson", "8. Bell")
  tab.click("Speed Rose up")
  tab.type("Lesson", "9. Electric piano")

  tab.back()
  expect tab.texts(css(".orbiter text")) == ["×1", "×3/2"] and tab.value("Lesson") == "bell"
  tab.back()
  expect tab.texts(css(".orbiter text")) == ["×8/9", "×8/5", "×2"]
  expect tab.attribute("Blown", "aria-pressed") == "true"

  // The step before that is the page that the tab was on first.
  tab.back()
  expect tab.texts(css(".orbiter text")) == ["×7"]
}

test "Back returns to an edited lesson's place on the tour, and to a bare or a damaged address" {
  tab = open_tab(each("/", "/?system=azure-planet-2-40_rose-mo"))
  tab.type("Lesson", "8. Bell")
  tab.click("Speed Rose up")
  tab.click("Previous lesson")
  tab.reload()
  tab.back()
  tab.click("Next lesson")
  expect tab.value("Lesson") == "piano"
  tab.back()
  tab.back()
  expect tab.value("Lesson") == "welcome"
  expect_sound_and_address_to_agree(tab)
}

test "a held note takes on the sound that Back or Forward restores" {
  tab = open_tab("/?system=azure-planet-2-40&touch=blown&retune=off")
  tab.set_frame_rate(4)
  tab.key_down("h")
  tab.type("Lesson", "9. Electric piano")
  tab.back()
  wait(500ms)
  expect tab.texts(css(".reading")) == ["A5 880.0 Hz, 12 semitones above the key"]
  expect Speaker.send.calls.any(call => call.args.message == :press(440.0, :struck))
  expect Speaker.send.calls.count(call => call.args.message == :press(440.0, :blown)) == 2
  tab.forward()
  wait(500ms)
  expect tab.texts(css(".reading")) == ["A4 440.0 Hz, on the key"]
}

test "Back clears a speed that was only typed" {
  tab = open_tab("/")
  tab.click("Next lesson")
  tab.type("Azure's speed", "99")
  if each(true, false) { tab.press("enter") }
  tab.back()
  expect tab.value("Azure's speed") == "1" and tab.count(css(".body [role=alert]")) == 0
}

test "Back in the middle of a slide restores the earlier step, and Undo has the slide" {
  tab = open_tab("/")
  tab.click("Next lesson")
  tab.finger_down("Azure's orbit", 48.0, 8.0)
  tab.finger_move("Azure's orbit", 20.0, 8.0)
  slid = tab.value("Azure's orbit")
  tab.back()
  expect slid != "40" and tab.value("Azure's orbit") == "45"
  expect_sound_and_address_to_agree(tab)
  tab.cancel_touch()
  tab.click("Undo")
  expect tab.count(css(".body")) == 1 and tab.value("Azure's orbit") == slid
}

// All that decides the sound, as it's shown.
data Shown { system: Text, touch: Text, may_retune: Bool }

fn shown(tab: BrowserTab) -> Shown {
  var bodies = List<Text>()
  for heading in tab.texts(css(".body h3")) {
    label = heading.cut(' ').0
    name = label.lower_ascii()
    rank = Rank.all.first_where(it => tab.count(css(".orbiter.{name}.{it.name}")) == 1)
      else panic("it's in the sky")
    (speed, orbit) = (tab.value("{label}'s speed"), tab.value("{label}'s orbit"))
    mute = if tab.attribute("Mute {label}", "aria-pressed") == "true" { "-muted" } else { "" }
    bodies.push("{name}-{rank.name}-{speed}-{orbit}{shown_shape(tab, label)}{mute}")
  }

  Shown {
    system: bodies.join("_"),
    touch: tab.texts(css(".segmented [aria-pressed=true]"))[0].lower_ascii(),
    may_retune: tab.is_checked("Retune clear notes to the keys"),
  }
}

// Reads a description such as "Rise 0.20 s, half-life 0.30 s, rest 25%" as "-20-30-25".
fn shown_shape(tab: BrowserTab, label: Str) -> Text {
  said = tab.attribute("{label}'s shape", "aria-description") else panic("it's described")
  numbers = said.replace(".", "").replace("%", "").words().list().filter_map(it => it.to_int())
  if numbers == [0, 50, 100] { "" } else { numbers.map(it => "-{it}").join("") }
}

fn expect_sound_and_address_to_agree(tab: BrowserTab) {
  Shown { system, touch, may_retune } = shown(tab)
  loaded = Speaker.send.calls.last_where(call => call.args.message is :load(_))?.args.message
  expect loaded is some(:load(patch))
    and patch == Patch(Instrument(notation.known(system), may_retune: may_retune))

  retune = if may_retune { "on" } else { "off" }
  expect tab.address()
    .replace("%2F", "/")
    .starts_with("/?system={system}&touch={touch}&retune={retune}")
}

type Step = change(Change) | pick(Lesson) | arrow | back | forward | reload | undo
type Change = speed | orbit | shape | mute | planet | touch | retuning

fn draw_step(edit dice: random.Rng) -> Step {
  change = Change.all[dice.below(Change.all.size)]
  lesson = Lesson.all[dice.below(Lesson.all.size)]
  steps: List<Step> = [
    :change(change),
    :pick(lesson),
    :arrow,
    :back,
    :back,
    :forward,
    :forward,
    :reload,
    :undo,
  ]
  steps[dice.below(steps.size)]
}

fn make(tab: BrowserTab, change: Change) {
  match change {
    :speed => tab.click("Speed Azure up")
    :orbit => tab.press_in("Azure's orbit", "left")
    :shape => {
      if not tab.is_visible("Azure's rise") { tab.click("Azure's shape") }
      tab.press_in("Azure's rise", "right")
    }
    :mute => tab.click("Mute Azure")
    :planet => if not tab.is_disabled("Add a planet") { tab.click("Add a planet") }
    :touch => tab.click(if shown(tab).touch == "blown" { "Struck" } else { "Blown" })
    :retuning => tab.click("Retune clear notes to the keys")
  }
}

test "nothing that a lesson replaced is lost, whatever comes between" {
  set_time_limit(120s)
  tab = open_tab("/")
  tab.set_frame_rate(1)
  make(tab, :orbit)
  tab.reload()

  // These are the browser's history and Undo's, as plain lists.
  var entries: List<Shown> = [shown(tab)], at = 0, undoable = List<Shown>()
  var dice = random.new(each(1..=4))
  for _ in 0..30 {
    step = draw_step(edit dice)
    (before, lesson_before) = (shown(tab), tab.value("Lesson"))
    match step {
      :change(change) => {
        make(tab, change)
        entries[at] = shown(tab)
      }
      :pick(_) | :arrow => {
        if step is :pick(lesson) {
          if lesson.name == lesson_before { continue }
          tab.type("Lesson", "{Int(lesson) + 1}. {lesson.title}")
        } else {
          tab.click(
            if tab.is_disabled("Previous lesson") { "Next lesson" } else { "Previous lesson" }
          )
        }

        at += 1
        entries = entries[..at] + [shown(tab)]
      }
      :back => if at > 0 {
        tab.back()
        at -= 1
      }
      :forward => if at + 1 < entries.size {
        tab.forward()
        at += 1
      }
      :reload => {
        tab.reload()
        undoable.clear()
      }
      :undo => if undoable.pop() is some(earlier) {
        tab.click("Undo")
        entries[at] = earlier
      }
    }

    expect shown(tab) == entries[at]
    expect_sound_and_address_to_agree(tab)
    is_edit = shown(tab) != before or tab.value("Lesson") != lesson_before
    if is_edit and step is not :undo | :reload { undoable.push(before) }
    expect tab.is_disabled("Undo") == undoable.is_empty()
  }

  for earlier in reverse entries[..at] {
    tab.back()
    expect shown(tab) == earlier
  }
}
