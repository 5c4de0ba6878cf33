import test_tabs { css, open_tab, wait }
import ../audio/fake_speaker { FakeSpeaker, played }
import ../audio/speaker { Speaker }

with test_tabs, Speaker = FakeSpeaker()

test "the computer's keys play a chord, and a repeat doesn't strike again" {
  tab = open_tab("/")
  tab.key_down("a")
  tab.key_down("t")
  tab.key_repeat("t")
  expect tab.texts(css(".key.down b")) == ["A", "T"]
  tab.key_up("a")
  tab.key_up("t")
  tab.press("ctrl+s")
  expect played() == "+C4 +F♯4 -C4 -F♯4"
}

test "a key that's held through a change of octave ends the note that it began" {
  tab = open_tab("/")
  tab.key_down("h")
  for _ in 0..5 { tab.press("z") }
  tab.key_up("h")
  tab.press("h")
  expect played() == "+A4 -A4 +A2 -A2" and tab.is_disabled("Octave down")
}

test "the piano plays from a speed's field, and Enter plays a focused key" {
  tab = open_tab("/")
  tab.press_in("Rose's speed", "d")
  expect tab.value("Rose's speed") == "3/2"
  tab.press_in("G4", "enter")
  wait(1s)
  expect played() == "+E4 -E4 +G4 -G4"
}
