import random
import test_tabs { BrowserTab, css, open_tab, wait }
import ../audio/fake_speaker { FakeSpeaker }
import ../audio/speaker { Speaker }

with test_tabs, Speaker = FakeSpeaker()

fn reading(tab: BrowserTab) -> Text {
  tab.set_frame_rate(4)
  wait(500ms)
  tab.texts(css(".reading"))[0]
}

test "the pitch finder follows a held note as it's retuned and reshaped" {
  tab = open_tab("/")
  tab.key_down("h")
  expect reading(tab) == "A4 440.0 Hz, on the key"
  tab.click("Retune clear notes to the keys")
  expect reading(tab) == "A3 220.0 Hz, 12 semitones below the key"
  expect tab.attribute(css(".needle"), "style") is some(style) and style.contains("left: 34.6")
  tab.type("Rose's orbit", "0")
  tab.type("Azure's speed", "3/2")
  tab.press("enter")
  expect reading(tab) == "E5 660.0 Hz, 7 semitones above the key"
}

test "it names no pitch for a chord or a cluster, and stops listening after the sound" {
  tab = open_tab("/")
  tab.type("Rose's speed", "1.41")
  tab.press("enter")
  tab.key_down("a")
  tab.key_down("g")
  expect reading(tab) == "That's a chord. Play one key at a time."
  tab.key_up("g")
  expect reading(tab) == "No steady pitch in this sound."
  expect tab.count(css(".measured")) == 1
  tab.key_up("a")
  wait(500ms)
  expect reading(tab) == "Play a key, and it listens to the real sound."
  expect tab.count(css(".measured")) == 0
}

test "when a chord thins to one key, the pitch is compared with that key" {
  tab = open_tab("/")
  tab.key_down("h")
  tab.key_down("k")
  tab.key_up("k")
  wait(500ms)
  expect reading(tab) == "A4 440.0 Hz, on the key"
}

test "a bell isn't retuned, and its slow repeat isn't passed off as a note" {
  tab = open_tab("/")
  tab.type("Lesson", "8. Bell")
  tab.click("Steady")
  tab.key_down("h")
  expect reading(tab) == "It repeats at 88.0 Hz, but isn't a clear note."
}

// Holds C4, on a planet at speed 1 and 90% loudness with one moon.
fn hold_with_moon(speed: Str) -> BrowserTab {
  tab = open_tab("/?system=azure-planet-1-45_rose-moon-{speed}-0")
  tab.key_down("a")
  tab
}

// Returns the verdict, the retuning and the reading, once the moon has been pulled to an orbit.
fn pull_to(tab: BrowserTab, orbit: Int) -> List<Text> {
  tab.type("Rose's orbit", "{orbit}")
  tab.texts(css(".verdict .name, .retuning")) + [reading(tab)]
}

test "a held note stays on its key while its moon is pulled past index 3.8" {
  tab = hold_with_moon("5/4")
  for orbit in 37..=40 {
    expect pull_to(tab, orbit)
      == ["A clear note", "Every speed is multiplied by 4.", "C4 261.6 Hz, on the key"]
  }

  tab.click("Retune clear notes to the keys")
  expect pull_to(tab, 38) == [
    "A clear note",
    "It's 24 semitones below the key.",
    "C2 65.4 Hz, 24 semitones below the key",
  ]
}

test "a note is still clear at the index where its planet's own bar vanishes" {
  tab = hold_with_moon("7")
  expect pull_to(tab, 24) == ["A clear note", "It's already on the key.", "C4 261.6 Hz, on the key"]
  tab.click("List them")
  expect tab.texts(css("tbody tr"))[0] == "×1 262 0.2% – 0.2%"
}

test "a nearly pure tone isn't retuned until its fundamental is heard" {
  tab = hold_with_moon("1/6")
  for orbit in 1..=2 {
    expect pull_to(tab, orbit)[1] == "A cluster is left as it is."
  }

  expect pull_to(tab, 3)
    == ["A clear note", "Every speed is multiplied by 6.", "C4 261.6 Hz, on the key"]
}

test "the lesson on a missing pitch is heard to drop when retuning is switched off, as it says" {
  tab = open_tab("/")
  tab.type("Lesson", "7. A pitch that isn't there")
  tab.click("Retune clear notes to the keys")
  tab.key_down("a")
  expect reading(tab) == "F1 43.6 Hz, 31 semitones below the key"
}

test "a struck note isn't misread while the one before it rings on" {
  tab = open_tab("/")
  tab.type("Lesson", "9. Electric piano")
  tab.key_down("a")
  expect reading(tab) == "C4 261.6 Hz, on the key"
  tab.key_up("a")
  tab.key_down("f")
  expect reading(tab) == "More than one note is still ringing."
  wait(2.5s)
  expect reading(tab) == "F4 349.2 Hz, on the key"
}

test "whatever is played on an instrument that's in tune, no note is said to be off its key" {
  set_time_limit(120s)
  tab = open_tab("/")
  tab.type("Lesson", "9. Electric piano")
  tab.set_frame_rate(4)
  tab.click(each("Steady", "Blown", "Struck"))
  var dice = random.new(1), down = Set<Text>()
  for _ in 0..20 {
    key = ["a", "f", "k", "z", "x", "rest"][dice.below(6)]
    if key == "rest" {
      wait(2.5s)
    } else if key is "z" | "x" {
      tab.press(key)
    } else {
      for other in replace(edit down, Set()) { tab.key_up(other) }
      tab.key_down(key)
      wait(200ms)
      if dice.below(2) == 0 { tab.key_up(key) } else { _ = down.add(key) }
    }

    said = reading(tab)
    if said.contains(" Hz") {
      // A low note that's dying away quickly can be measured a few cents out.
      expect said.ends_with("on the key") or (down.is_empty() and said.contains(" 0.1 semitones"))
    }
  }

  // Once the tune has died away, the next note is named.
  for key in down { tab.key_up(key) }
  wait(3s)
  tab.key_down("h")
  expect reading(tab).ends_with("on the key")
}

// Returns what's read every half second, for four seconds.
fn readings(tab: BrowserTab) -> List<Text> { List.filled_by(8, _ => reading(tab)) }

test "a struck lesson stays on its key while it's held" {
  set_time_limit(120s)
  tab = open_tab("/")
  tab.type(
    "Lesson",
    each("1. Welcome", "3. The first moon", "6. Clarinet", "7. A pitch that isn't there"),
  )
  tab.click("Struck")
  tab.key_down("a")
  for said in readings(tab) { expect said == "C4 261.6 Hz, on the key" }
}

test "a struck note that's tapped stays on its key until it's gone" {
  tab = open_tab("/")
  tab.click("Struck")
  tab.press("a")
  expect readings(tab)
    == List<Text>.filled(5, "C4 261.6 Hz, on the key")
      + List<Text>.filled(3, "Play a key, and it listens to the real sound.")
}

test "a struck note keeps the pitch that a faint moon gives it, whether or not it's retuned" {
  (retune, expected) =
    each(("on", "C4 261.6 Hz, on the key"), ("off", "F1 43.6 Hz, 31 semitones below the key"))
  tab = open_tab("/?system=azure-planet-1-35_rose-moon-1/6-3&touch=struck&retune={retune}")
  tab.key_down("a")
  for said in readings(tab) { expect said == expected }
}

test "a struck note stays on its key when its planets alone are a cluster with that fundamental" {
  tab = open_tab("/?system=azure-planet-1-2_rose-planet-4-45_jade-moon-1-20&touch=struck")
  tab.key_down("a")
  for said in readings(tab) { expect said == "C4 261.6 Hz, on the key" }
}

test "a note whose planets have fallen away isn't said to be ringing, unless an edit revives it" {
  tab = open_tab("/")
  tab.set_frame_rate(4)
  tab.type("Lesson", "11. Marimba")
  tab.press("a")
  wait(1s)
  tab.key_down("f")
  expect reading(tab) == "F4 349.2 Hz, on the key"
  tab.click("Azure's shape")
  tab.click("Reset Azure's shape")
  expect reading(tab) == "More than one note is still ringing."
}
