import test_tabs { BrowserTab, css, open_tab, wait }
import ../audio/fake_speaker { FakeSpeaker }
import ../audio/speaker { Speaker }

with test_tabs, Speaker = FakeSpeaker()

fn reading(tab: BrowserTab) -> Text {
  tab.set_frame_rate(4)
  wait(500ms)
  tab.texts(css(".reading"))[0]
}

test "the pitch finder follows a held note as it's retuned and reshaped" {
  tab = open_tab("/")
  tab.key_down("h")
  expect reading(tab) == "A4 440.0 Hz, on the key"
  tab.click("Retune clear notes to the keys")
  expect reading(tab) == "A3 220.0 Hz, 12 semitones below the key"
  expect tab.attribute(css(".needle"), "style") is some(style) and style.contains("left: 34.6")
  tab.type("Rose's orbit", "0")
  tab.type("Azure's speed", "3/2")
  tab.press("enter")
  expect reading(tab) == "E5 660.0 Hz, 7 semitones above the key"
}

test "it names no pitch for a chord or a cluster, and stops listening after the sound" {
  tab = open_tab("/")
  tab.type("Rose's speed", "1.41")
  tab.press("enter")
  tab.key_down("a")
  tab.key_down("g")
  expect reading(tab) == "That's a chord. Play one key at a time."
  tab.key_up("g")
  expect reading(tab) == "No steady pitch in this sound."
  expect tab.count(css(".measured")) == 1
  tab.key_up("a")
  wait(500ms)
  expect reading(tab) == "Play a key, and it listens to the real sound."
  expect tab.count(css(".measured")) == 0
}

test "when a chord thins to one key, the pitch is compared with that key" {
  tab = open_tab("/")
  tab.key_down("h")
  tab.key_down("k")
  tab.key_up("k")
  wait(500ms)
  expect reading(tab) == "A4 440.0 Hz, on the key"
}

test "a bell isn't retuned, and its slow repeat isn't passed off as a note" {
  tab = open_tab("/")
  tab.type("Lesson", "8. Bell")
  tab.click("Steady")
  tab.key_down("h")
  expect reading(tab) == "It repeats at 88.0 Hz, but isn't a clear note."
}
