import test_tabs { open_tab, wait }
import ../audio/fake_speaker { FakeSpeaker, played }
import ../audio/speaker { Speaker }

with test_tabs, Speaker = FakeSpeaker()

test "the latch keeps the last note, and tolls it if it's struck" {
  tab = open_tab("/")
  tab.set_frame_rate(4)
  tab.click("Hold the note")
  tab.press("s")
  wait(3s)
  expect played() == "+C4 -C4 +D4"
  tab.click("Struck")
  wait(3s)
  tab.press("q")
  wait(3s)
  expect played() == "+C4 -C4 +D4 +D4 +D4 -D4"
}

test "a latched note moves with the octave" {
  tab = open_tab("/")
  tab.click("Hold the note")
  tab.click("Octave down")
  expect played() == "+C4 -C4 +C3" and tab.is_visible("Predicted for C3")
}

test "the latch tolls a note just when a body that sounds is heard to rise or fall" {
  (system, presses) = each(
    ("azure-planet-1-45-1-50-100", 3),
    ("azure-planet-1-45_rose-moon-1-20-0-50-99", 3),
    ("azure-planet-3-45_rose-moon-2-16-0-10-0", 3),
    // A half-life does nothing by itself, and nor does the shape of a silent body.
    ("azure-planet-1-45-0-2-100", 1),
    ("azure-planet-1-45_rose-moon-1-0-50-2-0_jade-moonlet-1-9-50-2-0", 1),
    // These falls are limited to nothing.
    ("azure-planet-3-45_rose-moon-2-15-0-10-0", 1),
    ("azure-planet-2-15_rose-planet-3-15-0-10-0_jade-planet-4-15", 1),
  )
  tab = open_tab("/?system={system}")
  tab.set_frame_rate(1)
  tab.click("Hold the note")
  wait(5.1s)
  expect played() == List<Text>.filled(presses, "+C4").join(" ")
  expect tab.is_visible("The note holds still, just as the bars predict.") == (presses == 1)
}

test "a change of touch begins the wait for the next toll anew" {
  tab = open_tab("/?system=azure-planet-1-45-0-20-0&touch=struck")
  tab.set_frame_rate(1)
  tab.click("Hold the note")
  wait(2s)
  tab.click("Steady")
  wait(2.4s)
  expect played() == "+C4 +C4"
  wait(200ms)
  expect played() == "+C4 +C4 +C4"
}
