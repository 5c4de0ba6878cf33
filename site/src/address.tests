import test_tabs { BrowserTab, css, open_tab }
import ./audio/fake_speaker { FakeSpeaker }
import ./audio/patch { Patch }
import ./audio/speaker { Speaker }
import ./rules/instrument { Instrument }
import ./rules/system { Rank }

with test_tabs, Speaker = FakeSpeaker()

test "Back brings back my own system from a lesson, even after a reload" {
  tab = open_tab("/")
  tab.type("Rose's orbit", "33")
  tab.click("Add a planet")
  tab.click("Blown")
  tab.click("Retune clear notes to the keys")
  tab.click("Next lesson")
  tab.reload()

  tab.back()
  expect tab.count(css(".body")) == 4 and tab.value("Rose's orbit") == "33"
  expect tab.attribute("Blown", "aria-pressed") == "true"
  expect not tab.is_checked("Retune clear notes to the keys")
  tab.forward()
  expect tab.count(css(".body")) == 1 and tab.value("Lesson") == "planet"
  tab.click("Undo")
  expect tab.count(css(".body")) == 4 and tab.value("Rose's orbit") == "33"
}

test "each lesson is one step in the history, and no other edit is" {
  tab = open_tab("/?system=azure-planet-7-7")
  tab.visit("/")
  for edit_name in ["Add a planet", "Speed Rose up", "Remove Jade", "Blown", "Slow Azure down"] {
    tab.click(edit_name)
  }

  tab.type("Lesson", "8. Bell")
  tab.click("Speed Rose up")
  tab.type("Lesson", "9. Electric piano")

  tab.back()
  expect tab.texts(css(".orbiter text")) == ["×1", "×3/2"] and tab.value("Lesson") == "bell"
  tab.back()
  expect tab.texts(css(".orbiter text")) == ["×8/9", "×8/5", "×2"]
  expect tab.attribute("Blown", "aria-pressed") == "true"

  // The step before that is the page that the tab was on first.
  tab.back()
  expect tab.texts(css(".orbiter text")) == ["×7"]
}

// All that decides the sound, as it's shown.
data Shown { system: Text, touch: Text, may_retune: Bool }

fn shown(tab: BrowserTab) -> Shown {
  var bodies = List<Text>()
  for heading in tab.texts(css(".body h3")) {
    label = heading.cut(' ').0
    name = label.lower_ascii()
    rank = Rank.all.first_where(it => tab.count(css(".orbiter.{name}.{it.name}")) == 1)
      else panic("it's in the sky")
    bodies.push("{name}-{rank.name}-{tab.value("{label}'s speed")}-{tab.value("{label}'s orbit")}")
  }

  Shown {
    system: bodies.join("_"),
    touch: tab.texts(css(".segmented [aria-pressed=true]"))[0].lower_ascii(),
    may_retune: tab.is_checked("Retune clear notes to the keys"),
  }
}

fn expect_sound_and_address_to_agree(tab: BrowserTab) {
  Shown { system, touch, may_retune } = shown(tab)
  loaded = Speaker.send.calls.last_where(call => call.args.message is :load(_))?.args.message
  expect loaded is some(:load(patch))
    and patch == Patch(Instrument(notation.known(system), may_retune: may_retune))

  retune = if may_retune { "on" } else { "off" }
  expect tab.address()
    .replace("%2F", "/")
    .starts_with("/?system={system}&touch={touch}&retune={retune}")
}

type Step = change(Change) | pick(Lesson) | arrow | back | forward | reload | undo
type Change = speed | orbit | planet | touch | retuning

fn make(tab: BrowserTab, change: Change) {
  match change {
    :speed => tab.click("Speed Azure up")
    :orbit => tab.press_in("Azure's orbit", "left")
    :planet => if not tab.is_disabled("Add a planet") { tab.click("Add a planet") }
    :touch => tab.click(if shown(tab).touch == "blown" { "Struck" } else { "Blown" })
    :retuning => tab.click("Retune clear notes to the keys")
  }
}

test "nothing that a lesson replaced is lost, whatever comes between" (steps: [Step; 24]) {
  set_time_limit(120s)
  tab = open_tab("/")
  tab.set_frame_rate(1)
  make(tab, :orbit)
  tab.reload()

  // These are the browser's history and Undo's, as plain lists.
  var entries: List<Shown> = [shown(tab)], at = 0, undoable = List<Shown>()
  for step in steps {
    (before, lesson_before) = (shown(tab), tab.value("Lesson"))
    match step {
      :change(change) => {
        make(tab, change)
        entries[at] = shown(tab)
      }
      :pick(_) | :arrow => {
        if step is :pick(lesson) {
          if lesson.name == lesson_before { continue }
          tab.type("Lesson", "{Int(lesson) + 1}. {lesson.title}")
        } else {
          tab.click(
            if tab.is_disabled("Previous lesson") { "Next lesson" } else { "Previous lesson" }
          )
        }

        at += 1
        entries = entries[..at] + [shown(tab)]
      }
      :back => if at > 0 {
        tab.back()
        at -= 1
      }
      :forward => if at + 1 < entries.size {
        tab.forward()
        at += 1
      }
      :reload => {
        tab.reload()
        undoable.clear()
      }
      :undo => if undoable.pop() is some(earlier) {
        tab.click("Undo")
        entries[at] = earlier
      }
    }

    expect shown(tab) == entries[at]
    expect_sound_and_address_to_agree(tab)
    is_edit = shown(tab) != before or tab.value("Lesson") != lesson_before
    if is_edit and step is not :undo | :reload { undoable.push(before) }
    expect tab.is_disabled("Undo") == undoable.is_empty()
  }

  for earlier in reverse entries[..at] {
    tab.back()
    expect shown(tab) == earlier
  }
}
