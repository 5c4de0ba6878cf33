import test_tabs { BrowserTab, css, open_tab }

with test_tabs

fn card(tab: BrowserTab) -> List<Text> { tab.texts(css(".verdict p")) }

fn set_speed(tab: BrowserTab, name: Str, speed: Str) {
  tab.type("{name}'s speed", speed)
  tab.press("enter")
}

// Whether the coil's second lap lies on its first.
fn retraces(tab: BrowserTab) -> Bool {
  written = tab.attribute(css(".coil"), "points") else panic("the coil has points")
  points = written.split(' ').list()
  points[1..50] == points[241..290]
}

test "a clear note is retuned, unless that's switched off" {
  tab = open_tab("/")
  expect card(tab) == [
    "A clear note",
    "Speeds 1, 3/2 and 3 are 2, 3 and 6 times a shared fundamental of 1/2."
      + " It sounds strongly, so you hear it as the pitch.",
    "Every speed is multiplied by 2.",
  ]
  expect retraces(tab)
  tab.click("Retune clear notes to the keys")
  expect card(tab)[2] == "It's 12 semitones below the key." and not retraces(tab)
}

test "a cluster is left alone, and the card says why" {
  tab = open_tab("/")
  tab.click("Remove Jade")
  set_speed(tab, "Rose", "1.41")
  expect card(tab) == [
    "A bell-like cluster",
    "Speeds 1 and 141/100 are 100 and 141 times a shared fundamental of 1/100."
      + " That's 6.6 octaves under the slowest planet, too far to be the pitch.",
    "A cluster is left as it is.",
  ]
  set_speed(tab, "Rose", "7/5")
  expect card(tab)[1]
    .ends_with("of 1/5. Too few strong overtones point to it, so it isn't the pitch.")
  expect not retraces(tab)
  set_speed(tab, "Rose", "1/5")
  tab.type("Rose's orbit", "10")
  expect card(tab)[1].ends_with("of 1/5. Harmonics 3, 4, 5, 6 and 7 lead your ear to it.")
}

test "silent bodies drop out of the working" {
  tab = open_tab("/")
  tab.type("Rose's orbit", "0")
  expect card(tab)[1].starts_with("One speed is its own fundamental, 1.")
  expect card(tab)[2] == "It's already on the key."
  tab.type("Azure's orbit", "0")
  expect card(tab)[0] == "Silence"
}

test "a clear note whose real bars have thinned says why it stays, and still lists those bars" {
  tab = open_tab("/?system=azure-planet-1-45_rose-moon-5/4-38")
  expect card(tab) == [
    "A clear note",
    "Speeds 1 and 5/4 are 4 and 5 times a shared fundamental of 1/4."
      + " These bars alone would make a cluster. It stays a clear note"
      + " because an index over 1.5 counts as 1.5, to keep the tuning steady.",
    "Every speed is multiplied by 4.",
  ]
  tab.click("List them")
  expect tab.texts(css("tbody tr"))[..3]
    == ["×1 262 – 1.2% 1.2%", "×4 1047 36.2% – 36.2%", "×6 1570 – 36.8% 36.8%"]
}

test "a cluster whose real bars point to a pitch says why it stays" {
  tab = open_tab("/?system=azure-planet-1-45_jade-planet-10-45_rose-moon-7/2-30")
  expect card(tab) == [
    "A bell-like cluster",
    "Speeds 1, 10 and 7/2 are 2, 20 and 7 times a shared fundamental of 1/2."
      + " These bars alone would make a clear note. It stays a cluster"
      + " because an index over 1.5 counts as 1.5, to keep the tuning steady.",
    "A cluster is left as it is.",
  ]
}

test "a fundamental that fades is no longer said to sound strongly" {
  tab = open_tab("/?system=azure-planet-1-45_rose-moon-3-15")
  expect card(tab)[1].ends_with("of 1. It sounds strongly, so you hear it as the pitch.")
  tab.type("Rose's orbit", "24")
  expect card(tab)[1].ends_with("of 1. Harmonics 2, 4, 5, 7 and 8 lead your ear to it.")
}
