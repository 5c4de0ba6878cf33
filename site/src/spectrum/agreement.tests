import test_tabs { BrowserTab, css, open_tab }
import ../audio/fake_speaker { FakeSpeaker, listen_for }
import ../audio/recording { amplitude_at }
import ../audio/speaker { Speaker }
import ../audio/synth { note_height }

with test_tabs, Speaker = FakeSpeaker()

// Checks that each listed overtone is in the sound, as loud as it's listed. Returns the lowest.
fn lowest_heard_as_listed(tab: BrowserTab) -> Int {
  _ = listen_for(3)
  sound = listen_for(2)
  tab.click("List them")
  frequencies = tab.texts(css("tbody tr > :nth-child(2)")).filter_map(it => it.to_int())
  percents = tab.texts(css("tbody tr > :last-child")).filter_map(it => it.cut('%').0.to_float())
  tab.click("Close")

  expect frequencies.size == percents.size
  for i, hertz in frequencies {
    expect (100.0 * amplitude_at(sound, F64(hertz)) / note_height).is_near(percents[i], 0.1)
  }

  frequencies[0]
}

test "a held A4 sounds as it's listed, through each kind of change to its tuning" {
  tab = open_tab("/?system=azure-planet-1-45_rose-moon-3/2-30")
  tab.set_frame_rate(4)
  tab.key_down("h")
  expect lowest_heard_as_listed(tab) == 440
  tab.click("Retune clear notes to the keys")
  expect lowest_heard_as_listed(tab) == 220
  tab.click("Undo")
  expect lowest_heard_as_listed(tab) == 440

  // At 7/5 it's a bell, whose lowest overtone is 2/5 of the key.
  tab.click("Slow Rose down")
  expect lowest_heard_as_listed(tab) == 176
  tab.type("Lesson", "7. A pitch that isn't there")
  expect lowest_heard_as_listed(tab) == 880

  // With no moon to hear, only the tuning changes, and not the speeds that were set.
  tab.type("Rose's orbit", "0")
  expect lowest_heard_as_listed(tab) == 440
}
