import test_tabs { BrowserTab, css, open_tab }

with test_tabs

fn card(tab: BrowserTab) -> List<Text> { tab.texts(css(".verdict p")) }

fn set_speed(tab: BrowserTab, name: Str, speed: Str) {
  tab.type("{name}'s speed", speed)
  tab.press("enter")
}

// Whether the coil's second lap lies on its first.
fn retraces(tab: BrowserTab) -> Bool {
  written = tab.attribute(css(".coil"), "points") else panic("the coil has points")
  points = written.split(' ').list()
  points[1..50] == points[241..290]
}

test "a clear note is retuned, unless that's switched off" {
  tab = open_tab("/")
  expect card(tab) == [
    "A clear note",
    "Speeds 1, 3/2 and 3 are 2, 3 and 6 times a shared fundamental of 1/2."
      + " It sounds strongly, so you hear it as the pitch.",
    "Every speed is multiplied by 2.",
  ]
  expect retraces(tab)
  tab.click("Retune clear notes to the keys")
  expect card(tab)[2] == "It's 12 semitones below the key." and not retraces(tab)
}

test "a cluster is left alone, and the card says why" {
  tab = open_tab("/")
  tab.click("Remove Jade")
  set_speed(tab, "Rose", "1.41")
  expect card(tab) == [
    "A bell-like cluster",
    "Speeds 1 and 141/100 are 100 and 141 times a shared fundamental of 1/100."
      + " That's 6.6 octaves under the slowest planet, too far to be the pitch.",
    "A cluster is left as it is.",
  ]
  set_speed(tab, "Rose", "7/5")
  expect card(tab)[1]
    .ends_with("of 1/5. Too few strong overtones point to it, so it isn't the pitch.")
  expect not retraces(tab)
  set_speed(tab, "Rose", "1/5")
  tab.type("Rose's orbit", "10")
  expect card(tab)[1].ends_with("of 1/5. Harmonics 3, 4, 5, 6 and 7 lead your ear to it.")
}

test "silent bodies drop out of the working" {
  tab = open_tab("/")
  tab.type("Rose's orbit", "0")
  expect card(tab)[1].starts_with("One speed is its own fundamental, 1.")
  expect card(tab)[2] == "It's already on the key."
  tab.type("Azure's orbit", "0")
  expect card(tab)[0] == "Silence"
}
