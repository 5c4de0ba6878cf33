// Mutes bodies from their rows, under a held C4.
import test_tabs { BrowserTab, css, open_tab, wait }
import ./audio/fake_speaker { FakeSpeaker, listen_for }
import ./audio/recording { amplitude_at, peak }
import ./audio/speaker { Speaker }
import ./audio/synth { note_height }
import ./page_steps { copied_link, freeze, heading, listed, muted, names }
import ./rules/notes

with test_tabs, Speaker = FakeSpeaker()

fn holding(address: Str) -> BrowserTab {
  tab = open_tab(address)
  tab.set_frame_rate(4)
  tab.key_down("a")
  tab
}

fn on_lesson(title: Str) -> BrowserTab {
  tab = open_tab("/")
  tab.set_frame_rate(4)
  tab.type("Lesson", title)
  tab.key_down("a")
  tab
}

fn dimmed(tab: BrowserTab) -> List<Text> { names(tab, ".hushed") }
fn ratios(tab: BrowserTab) -> Text { listed(tab).map(it => "{it.cut(' ').0}").join(" ") }

// Returns the percentages of ×1 and ×2 in the sound, once it has settled.
fn heard() -> List<Text> {
  _ = listen_for(3)
  sound = listen_for(2)
  [1.0, 2.0].map(
    it => (100.0 * amplitude_at(sound, it * notes.hertz(60)) / note_height).to_fixed(1)
  )
}

fn strikes() -> Int {
  Speaker.send.calls.count(call => call.args.message is :press(_, _))
}

test "muting the electric piano's ping leaves six bars, and unmuting brings back twelve" {
  tab = on_lesson("9. Electric piano")
  (whole, wave) = (listed(tab), tab.attribute(css(".coil"), "points"))
  expect whole.size == 12 and whole[0] == "×1 34.5%"
  tab.click("Mute Violet")
  expect ratios(tab) == "×1 ×2 ×3 ×4 ×5 ×6" and listed(tab)[0] == "×1 39.1%"
  expect tab.count(css(".bar")) == 6 and tab.attribute(css(".coil"), "points") != wave
  expect tab.value("Violet's speed") == "14" and tab.texts(css(".amount"))[3] == "0.9 index"
  tab.click("Mute Violet")
  expect listed(tab) == whole and tab.attribute(css(".coil"), "points") == wave
}

test "a muted planet dims its moon, which keeps its own button" {
  tab = on_lesson("9. Electric piano")
  tab.click("Mute Jade")
  expect dimmed(tab) == ["Jade", "Violet"] and muted(tab) == ["Jade"]
  expect tab.texts(css(".silent text")) == ["×1", "×14"] and tab.count(css(".trail.hushed")) == 2
  expect ratios(tab) == "×1 ×2 ×3 ×4 ×5 ×6" and listed(tab)[..2] == ["×1 15.1%", "×2 48.8%"]
  expect tab.count(css(".carrier")) == 1

  tab.click("Mute Violet")
  tab.click("Mute Jade")
  expect dimmed(tab) == ["Violet"] and muted(tab) == ["Violet"] and tab.count(css(".carrier")) == 2
  expect ratios(tab) == "×1 ×2 ×3 ×4 ×5 ×6" and listed(tab)[0] == "×1 39.1%"
}

test "one loud planet doesn't swell when another is muted, but does when it's removed" {
  tab = holding("/?system=azure-planet-1-50_rose-planet-2-50")
  expect listed(tab) == ["×1 50.0%", "×2 50.0%"]
  tab.click("Mute Rose")
  expect listed(tab) == ["×1 50.0%"] and heard() == ["50.0", "0.0"]
  tab.click("Remove Rose")
  expect listed(tab) == ["×1 100.0%"] and heard() == ["100.0", "0.0"]
}

test "an edit to a muted moon is only heard once it's unmuted, and the note isn't struck again" {
  tab = on_lesson("5. Brass")
  tab.click("Mute Rose")
  expect listed(tab) == ["×1 90.0%"] and heard() == ["90.0", "0.0"]
  tab.type("Rose's orbit", "20")
  expect listed(tab) == ["×1 90.0%"] and heard() == ["90.0", "0.0"]
  tab.click("Mute Rose")
  expect listed(tab)[..2] == ["×1 11.6%", "×2 63.5%"] and heard() == ["11.6", "63.5"]
  expect strikes() == 1
}

test "Moment and Follow show what's left" {
  tab = on_lesson("11. Marimba")
  freeze(tab, 4)
  expect listed(tab).size == 9 and listed(tab)[0] == "×1 59.0%"
  tab.click("Mute Rose")
  expect listed(tab) == ["×1 75.7%"] and tab.count(css(".outline")) == 1

  tab.click("Follow")
  wait(200ms)
  expect heading(tab) == "Predicted for C4 at 0.20 s" and listed(tab) == ["×1 37.7%"]
  tab.click("Mute Rose")
  expect heading(tab) == "Predicted for C4 at 0.20 s"
  expect listed(tab) == ["×1 37.6%", "×2 1.0%", "×4 1.0%"]
}

const reason = "Muting has left nothing to hear. Unmute a planet to bring it back."

test "with its only planet muted, the keys are silent and the page says why" {
  tab = on_lesson("2. A lone planet")
  tab.click("Mute Azure")
  expect tab.count(css(".bar")) == 0 and tab.texts(css(".why, .readout")) == [reason, reason]
  tab.click("List them")
  expect tab.has_text(css("dialog"), reason)
  tab.click("Close")

  tab.key_down("g")
  _ = listen_for(3)
  expect peak(listen_for(1)) < 1e-5
  tab.key_up("g")
  tab.click("Undo")
  expect listed(tab) == ["×1 80.0%"] and heard() == ["80.0", "0.0"] and not tab.is_visible(reason)
}

test "muting is given as the reason just when unmuting would end the silence" {
  (system, is_the_reason) = each(
    ("azure-planet-1-40-muted_rose-planet-2-0", true),
    ("azure-planet-1-40-muted_rose-moon-2-20", true),
    ("azure-planet-1-0-muted", false),
    ("azure-planet-1-0_rose-moon-2-20-muted", false),
  )
  tab = open_tab("/?system={system}")
  expect tab.is_visible("Silence") and tab.is_visible(reason) == is_the_reason
}

test "a held steady note stops tolling while the only body that moves is muted" {
  tab = open_tab("/?system=azure-planet-1-50_rose-moon-1-40-20-30-25")
  tab.set_frame_rate(1)
  tab.click("Hold the note")
  tab.click("Mute Rose")
  wait(3s)
  tab.click("Mute Rose")
  expect strikes() == 1
  wait(3s)
  expect strikes() == 2
}

test "Back and a link keep a mute, and a lesson has none" {
  tab = on_lesson("9. Electric piano")
  tab.click("Mute Violet")
  left = listed(tab)
  tab.type("Lesson", "10. Gong")
  expect muted(tab).is_empty() and dimmed(tab).is_empty()
  tab.reload()
  tab.back()
  expect muted(tab) == ["Violet"]

  friend = open_tab(copied_link(tab), browser: "friend")
  expect muted(friend) == ["Violet"] and listed(friend) == left and left.size == 6
}

test "a new body isn't muted, whatever its name or its planet was" {
  tab = open_tab("/?system=azure-planet-1-40-muted_rose-moon-1-20-muted")
  tab.click("Remove Rose")
  tab.click("Add a moon to Azure")
  tab.click("Add a planet")
  expect muted(tab) == ["Azure"] and dimmed(tab) == ["Azure", "Rose"]
}

test "the button works by the keyboard, and each press is one step for Undo" {
  tab = open_tab("/")
  expect tab.attribute("Mute Rose", "aria-pressed") == "false"
  tab.press_in("Mute Rose", "enter")
  expect tab.attribute("Mute Rose", "aria-pressed") == "true" and tab.is_focused("Mute Rose")
  tab.press("space")
  expect muted(tab).is_empty()
  tab.click("Undo")
  expect muted(tab) == ["Rose"]
  tab.click("Undo")
  expect muted(tab).is_empty() and tab.is_disabled("Undo")
}

test "what's left of a clear note stays on its key, and nothing moves with retuning off" {
  tab = on_lesson("7. A pitch that isn't there")
  tab.click("Mute Rose")
  wait(500ms)
  expect listed(tab) == ["×1 70.0%"] and tab.texts(css(".reading")) == ["C4 261.6 Hz, on the key"]

  other = open_tab("/?system=azure-planet-1-50_rose-planet-2-50&retune=off", browser: "other")
  other.click("Mute Azure")
  expect listed(other) == ["×2 50.0%"]
}
